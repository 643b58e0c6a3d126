#!/usr/bin/env node
// Runs the built server at full size: a pool as large as the Amateur Extra one, and a class of 30
// who all practice and take an exam at once. It prints the slowest reply to each call.
import assert from "node:assert/strict";
import { spawn } from "node:child_process";
import { randomUUID } from "node:crypto";
import { mkdtempSync, rmSync } from "node:fs";
import { tmpdir } from "node:os";
import { join } from "node:path";
import { setTimeout as sleep } from "node:timers/promises";

const [groupCount, groupSize, classSize] = [50, 12, 30];
const password = "a-long-password";
const folder = mkdtempSync(join(tmpdir(), "full-class-"));
const settings = { SMTP: "log", ADMIN_EMAIL: "ida@example.com", ADMIN_PASSWORD: password };
const server = spawn(process.env.PROGRAM, { cwd: folder, env: { ...process.env, ...settings } });
const stopped = new Promise(resolve => server.on("exit", resolve));
const slowest = {};
let log = "";
for (const stream of [server.stdout, server.stderr]) stream.on("data", text => (log += text));

async function logged(pattern) {
  for (let tries = 0; tries < 1200 && !pattern.test(log); tries++) await sleep(50);
  assert.match(log, pattern);
  return log.match(pattern);
}

// Returns a function that calls the server, and keeps one person's cookie.
function client() {
  let cookie = "";
  return async (name, args = {}) => {
    const began = performance.now();
    const reply = await fetch(`${process.env.URL}/_calls/${name}`, {
      method: "POST",
      headers: { "content-type": "application/json", "idempotency-key": randomUUID(), cookie },
      body: JSON.stringify(args),
    });
    const body = await reply.text();
    assert.equal(reply.status, 200, `${name}: ${body}`);
    slowest[name] = Math.max(slowest[name] ?? 0, Math.round(performance.now() - began));
    cookie = reply.headers.getSetCookie()[0]?.split(";")[0] ?? cookie;
    return JSON.parse(body);
  };
}

function poolText() {
  const words = "Words about radio. ".repeat(4);
  const choices = ["A", "B", "C", "D"].map(letter => `${letter}. ${letter} ${words}\n`).join("");
  return Array.from({ length: groupCount * groupSize }, (_, i) => {
    const label = `G${Math.floor(i / groupSize)}X${String((i % groupSize) + 1).padStart(2, "0")}`;
    return `${label} (B)\n${words}${words}\n${choices}~~\n`;
  }).join("");
}

// How many groups and questions the pool's text would add, and the exam's size before and after.
async function previewed(instructor) {
  const { groups, ...sizes } = await instructor("importing/preview", { text: poolText() });
  assert.equal(groups.length, groupCount);
  const [newGroups, added] = [groups.filter(it => it.is_new), groups.flatMap(it => it.added)];
  return [newGroups.length, added.length, sizes.exam_size_before, sizes.exam_size_after];
}

async function joined(number) {
  const student = client();
  const details = { name: `Student ${number}`, email: `s${number}@example.com`, password };
  await student("account/join", { ...details, code: null });
  const [, code] = await logged(new RegExp(`"s${number}@example.com"[^]*?mail: +(\\w{4}-\\S+)`));
  await student("account/join", { ...details, code });
  return student;
}

// Masters one group, gets full marks on an exam, and is told to come back in 12 hours.
async function study(student) {
  for (let i = 0; i < 2 * groupSize; i++) {
    const { ticket } = await student("practice/next", { chosen_group: null });
    await student("practice/answer", { ticket, letter: "b" });
  }

  await student("exams/start", { draw: "unluckiest" });
  const { id, questions } = await student("exams/under_way");
  for (const { card: { question_id, revision } } of questions) {
    await student("exams/pick", { question_id, revision, letter: "b", exam_id: id });
  }

  await student("exams/hand_in", { exam_id: id, shown: questions.map(() => "b") });
  assert.equal((await student("results/mine"))[0].points, groupCount);

  const { next_due } = await student("recheck/next");
  assert.equal(Math.round((Date.parse(next_due) - Date.now()) / 3_600_000), 12);
  assert.equal((await student("progress/mine")).due_count, 0);
}

// Moves all of the first group into the last, while every student has an exam under way.
async function moveMidExam(instructor, students) {
  await Promise.all(students.map(student => student("exams/start", { draw: "random" })));
  const groups = await instructor("groups/list");
  const { questions } = await instructor("questions/in_group", { group_id: groups[0].id });
  const labels = await Promise.all(questions.map(({ question: { id } }) =>
    instructor("questions/move", { id, group_id: groups.at(-1).id })));
  assert.deepEqual(labels.sort(), questions.map((_, i) => `G${groupCount - 1}X${groupSize + 1 + i}`));

  await Promise.all(students.map(async student => {
    const { id, coverage } = await student("exams/under_way");
    assert.equal(coverage, "doubled");
    await student("exams/top_up", { exam_id: id });
    await student("exams/hand_in", { exam_id: id, shown: Array(groupCount - 1).fill(null) });
  }));

  // The group that they'd mastered is now half of another.
  const roster = await instructor("roster/everyone");
  const scores = roster.students.map(it => [it.score.lowest, it.score.highest, it.mastered_count]);
  assert.deepEqual(scores, Array(classSize).fill([0, 1, groupSize]));
}

// Deletes the largest group, which every student has answers in.
async function deleteLastGroup(instructor) {
  const group = (await instructor("groups/list")).at(-1);
  assert.equal(group.question_ids.length, 2 * groupSize);
  await instructor("groups/delete", { seen: group });
  const roster = await instructor("roster/everyone");
  assert.equal(roster.question_count, (groupCount - 2) * groupSize);
  assert.ok(roster.students.every(it => it.mastered_count === 0));
}

try {
  await logged(/ready/);
  const ida = client();
  await ida("account/sign_in", { email: settings.ADMIN_EMAIL, password });
  assert.deepEqual(await previewed(ida), [groupCount, groupCount * groupSize, 0, groupCount]);
  assert.equal(await ida("importing/add", { text: poolText() }), groupCount * groupSize);
  assert.deepEqual(await previewed(ida), [0, 0, groupCount, groupCount]);

  const students = [];
  for (let number = 0; number < classSize; number++) students.push(await joined(number));
  await Promise.all(students.map(study));

  assert.equal(await ida("roster/set_confirmation_days", { typed: { was: 14, now: 90 } }), 90);
  const roster = await ida("roster/everyone");
  const scores = roster.students.map(({ score }) => [score.lowest, score.highest, score.needed]);
  assert.deepEqual(scores, Array(classSize).fill([1, 1, 37]));
  assert.ok(roster.students.every(({ confirmed }) => confirmed.points === 0 && !confirmed.is_pass));
  const page = await ida("roster/student", { id: roster.students[0].id });
  assert.equal(page.progress.groups.length, groupCount);
  await moveMidExam(ida, students);
  await deleteLastGroup(ida);
  console.log("Slowest replies, in ms:", slowest);
} finally {
  server.kill();
  await stopped;
  rmSync(folder, { recursive: true });
}
