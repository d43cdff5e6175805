// Returns a function that draws a number below its limit. The numbers are the same on every run.
export function drawer() {
  let state = 1
  return limit => (state = state * 48271 % 2147483647) % limit
}
