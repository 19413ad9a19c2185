// Registers for the scripts, in the form that the browser keeps.

// Each system is [name, minutes, the names that it requires], and each promise is
// [name, minutes, limit on loss]. All the promises are made to Ward.
export function ward(systems, promises, backup = "keeps_no_data") {
  return {
    systems: Object.fromEntries(
      systems.map(([name, estimate, requires]) => [name, { name, estimate, requires, backup }]),
    ),
    departments: { ward: "Ward" },
    promises: Object.fromEntries(
      promises.map(([system, back_within, loss_limit]) =>
        [system, { department: "ward", system, back_within, loss_limit }]),
    ),
  };
}

export const upTo = (count) => Array.from({ length: count }, (_, at) => at);

// Every app requires Sign-in, and only App 1 is promised too soon.
export function signInAnd(count) {
  const apps = upTo(count).map((at) => `App ${at + 1}`);
  return ward(
    [["Sign-in", 300, []], ...apps.map((name) => [name, 10, ["Sign-in"]])],
    apps.map((name) => [name, name === "App 1" ? 120 : 480]),
  );
}

// A hospital of 3 × `seed` systems, in up to 12 layers. Some have circles, marks,
// or a rehearsal in the future, whose warning takes up room on every screen.
export function drawnHospital(seed) {
  let state = seed * 7919;
  const below = (limit) => (state = state * 48271 % 2147483647) % limit;
  const names = upTo(seed * 3).map((at) => `System ${at}`);
  const layer = Math.ceil(names.length / (1 + below(12)));
  const records = ward(
    names.map((name, at) => {
      const earlier = at - at % layer;
      const requires = upTo(earlier > 0 ? 1 + below(3) : 0).map(() => names[below(earlier)]);
      if (below(20) === 0) requires.push(names[below(names.length)]);
      return [name, 30, [...new Set(requires)]];
    }),
    names.filter(() => below(3) === 0).map((name) => [name, 90]),
  );

  for (const it of Object.values(records.systems)) it.running_only = it.requires.filter(() => below(6) === 0);
  if (below(3) === 0) records.systems["System 0"].rehearsals = [{ date: "2999-01-01", took: 20 }];
  return records;
}

// Systems that each rest on a few earlier ones, with no backups known. Every other one is promised,
// with a limit on data loss. With `hasCircle`, the lowest requires the highest by mistake.
export function tangledHospital(size, hasCircle) {
  const name = (number) => `System ${number}`;
  const beneath = (n) => n === 0 && hasCircle
    ? [size - 1]
    : [n - 1 - n % 13, n - 7, n - 20, Math.floor(n / 2)].filter((it) => 0 <= it && it < n);
  return ward(
    upTo(size).map((n) => [name(n), 30, [...new Set(beneath(n))].map(name)]),
    upTo(size).filter((n) => n % 2 === 1).map((n) => [name(n), 240, 60]),
    "unknown",
  );
}
