#!/usr/bin/env node
// The same as captions.mjs, at the largest font size that README.md names.
import { checkGardens } from "./support/garden.mjs";

await checkGardens({ fontSize: 24 });
