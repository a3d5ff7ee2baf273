// Gives a function that draws whole numbers below a limit, and the same ones for the same seed.
export function dice(seed) {
  let state = 1 + seed * 7919;
  const roll = () => (state = (state * 48271) % 2147483647);
  roll();
  return (limit) => roll() % limit;
}
