#!/usr/bin/env node
// Checks that the compiler keeps a call from testing a guess at a private row. Each line below is
// planted in a copy of the project, where it has to be refused.
import assert from "node:assert/strict";
import { spawnSync } from "node:child_process";
import { cpSync, mkdtempSync, readFileSync, rmSync, writeFileSync } from "node:fs";
import { tmpdir } from "node:os";
import { join } from "node:path";

// Each is a file, and the start of a function in it.
const reminding = ["src/invitations.stet", "export mutation remind("];
const inviting = ["src/invitations.stet", "fn save("];
const addingSamples = ["src/lists.stet", "export mutation add_samples("];
const managing = ["src/people.stet", "fn save("];

const form = `get(("pair", "ann")) == Private("ann", Form { marks: [some(:yes)] })`;
const plan = `get("pair") == Private("pair", Plan {})`;
const handIn = `get(("pair", "ann")) == Private("ann", HandIn { ideas: [] })`;

const guesses = [
  [reminding, `db.forms.${form}`, /has no `get`/],
  [reminding, `db.plans.${plan}`, /has no `get`/],
  [reminding, `db.forms.forms.${form}`, /private-field/],
  [reminding, `db.plans.plans.${plan}`, /private-field/],
  [reminding, `results.one(user, db, id) is none`, /may use/],
  [reminding, `db.hand_ins.rows().${handIn}`, /never uses HandIns.rows/],
  [reminding, `db.merged_ideas.rows().has(id)`, /never uses MergedIdeasTable.rows/],
  [reminding, `access.has_hand_in(db, id, db.pairs.get(id)?.first else panic("no pair"))`, /never uses has_hand_in/],
  [reminding, `access.questionnaire(db, access.live_place(db, user, id)) is none`, /uses questionnaire/],
  ...[reminding, inviting, addingSamples, managing].flatMap((place) => [
    [place, `db.forms.rows().${form}`, /never uses Forms.rows/],
    [place, `db.plans.rows().${plan}`, /never uses Plans.rows/],
  ]),
];

const imports = `import server/private_rows { Private }
import ./results
import ./state { Form, HandIn, Plan }
`;

const project = mkdtempSync(join(tmpdir(), "guesses-"));
try {
  for (const part of ["package.stet", "saved", "share", "site", "src", "test"]) {
    cpSync(new URL(`../${part}`, import.meta.url), join(project, part), { recursive: true });
  }

  for (const [[file, start], guess, refusal] of guesses) {
    const source = readFileSync(join(project, file), "utf8");
    assert.ok(source.includes(start), `${file} no longer has ${start}`);
    const body = source.indexOf("{\n", source.indexOf(start)) + 2;
    const planted = `if ${guess} { panic("a good guess") }\n`;
    const indent = source.slice(body).match(/^ */)[0];
    const edited = imports + source.slice(0, body) + indent + planted + source.slice(body);

    writeFileSync(join(project, file), edited);
    const check = spawnSync("stet", ["check", "src/main.stet"], { cwd: project, encoding: "utf8" });
    writeFileSync(join(project, file), source);
    assert.notEqual(check.status, 0, `${file} may test ${guess}`);
    assert.match(check.stdout + check.stderr, refusal);
  }
} finally {
  rmSync(project, { recursive: true });
}
