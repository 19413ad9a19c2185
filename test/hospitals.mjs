// Registers for the scripts, in the form that the browser keeps.

// Each system is [name, minutes, the names that it requires], and each promise is
// [name, minutes, limit on loss]. All the promises are made to Ward.
export function ward(systems, promises, backup = "keeps_no_data") {
  return {
    systems: Object.fromEntries(
      systems.map(([name, estimate, requires]) => [name, { name, estimate, requires, backup }]),
    ),
    departments: { ward: "Ward" },
    promises: Object.fromEntries(
      promises.map(([system, back_within, loss_limit]) =>
        [system, { department: "ward", system, back_within, loss_limit }]),
    ),
  };
}

export const upTo = (count) => Array.from({ length: count }, (_, at) => at);

// Every app requires Sign-in, and only App 1 is promised too soon.
export function signInAnd(count) {
  const apps = upTo(count).map((at) => `App ${at + 1}`);
  return ward(
    [["Sign-in", 300, []], ...apps.map((name) => [name, 10, ["Sign-in"]])],
    apps.map((name) => [name, name === "App 1" ? 120 : 480]),
  );
}
