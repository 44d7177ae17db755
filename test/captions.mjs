#!/usr/bin/env node
// Every caption is whole, and hides nothing, in each window that README.md names.
import { checkGardens } from "./support/garden.mjs";

await checkGardens({ fontSize: 16 });
