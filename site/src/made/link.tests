import ../rules/helpers { chart_of }
import ./design { name_for }
import ./helpers as made { par_four, unwinnable }

test "a link is written as README.md says, so that those already sent go on working" {
  expect write_link(Design { name: "A Nameless Sky", chart: chart_of(par_four) })
    == "eyJuYW1lIjoiQSBOYW1lbGVzcyBTa3kiLCJjaGFydCI6Ii4uNS4uXG4uLi4uLlxuLi4uLi5cbl9IMUhfIn0"
}

test "a link holds any name, and no shorter part of it can be read" (typed: Text) {
  design = Design { name: name_for(typed), chart: chart_of(". 1 . / ~ ~ ~ / 1 _ _") }
  link = write_link(design) else panic("it has a par")
  expect read_link(link) == design
  for size in 0..link.size { expect read_link(link[..size]) is none }
}

test "a sky that has no par has no link" {
  expect write_link(Design { name: "A", chart: chart_of(unwinnable) }) is none
}
