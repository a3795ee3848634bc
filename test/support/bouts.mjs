// The scripts share their named bouts with the tests in site/src.
import fs from "node:fs";

const source = fs.readFileSync(new URL("../../site/src/sample_bouts.tests", import.meta.url), "utf8");

export function sampleBout(name) {
  const code = source.match(`pub const ${name} =\\s+"([\\w-]+)"`)?.[1];
  if (!code) throw Error(`sample_bouts.tests doesn't write out ${name}`);
  return code;
}
