// Prints a finding. If it's wrong, the script goes on to its other findings, and fails at its end.
export function check(isRight, finding) {
  console.log(`${isRight ? "ok" : "FAILED"}: ${finding}`);
  if (!isRight) process.exitCode = 1;
}
