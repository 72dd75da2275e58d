<svg xmlns="http://www.w3.org/2000/svg" viewBox="0 0 32 32"><path d="M16 1l8.7 15a10 10 0 1 1-17.4 0z" fill="#3aa0e8"/></svg>
