#!/usr/bin/env node
// A page test's clipboard never refuses, so this tries Copy link with one that does.
import { setTimeout as sleep } from "node:timers/promises";
import { eventually, expect } from "./support/checks.mjs";
import { withPage } from "./support/page.mjs";

const address = "/?tune=8.400-0.500-9.250&drone=D3";

await withPage(async ({ run, click, origin, visit }) => {
  const message = `This browser wouldn't copy the link, which is ${origin}${address}`;
  const showsMessage = () =>
    run(`[...document.querySelectorAll(".toast *")].some(it => it.innerText == "${message}")`);

  await visit(address);
  await run(`navigator.clipboard.writeText = () => Promise.reject(new DOMException("", "NotAllowedError"))`);
  await click("Copy link");
  await eventually("the page gives the whole link", showsMessage);
  await sleep(15_000);
  expect("it's still there 15 seconds later", await showsMessage());
});
