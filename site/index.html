<!doctype html>
<html lang="en">
<head>
  <meta charset="utf-8">
  <meta name="viewport" content="width=device-width, initial-scale=1">
  <title>Rain That Never Lands</title>
  <meta name="description" content="A puzzle about clouds. Slide the layers of the sky, and build a staircase of damp air for the rain to come down.">
  <link rel="icon" href="/drop.svg">
  <script>
    // The page's own script can't start without WebAssembly, so it can't be the one to say so.
    if (!window.WebAssembly) addEventListener("DOMContentLoaded", function () {
      var notice = document.body.appendChild(document.createElement("p"));
      notice.id = "no-webassembly";
      notice.textContent =
        "Rain That Never Lands needs WebAssembly, which this browser has turned off or doesn't have.";
    });
  </script>
  %SCRIPTS%
  %STYLES%
</head>
<body></body>
</html>
