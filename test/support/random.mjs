// Returns a function that gives a whole number below its limit. A seed always gives the same ones.
export function randomFrom(seed) {
  return (limit) => (seed = (seed * 48271) % 2147483647) % limit;
}
