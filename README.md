# layers

Surveys many television software trees, and proposes shared layers from which each model's tree can
be rebuilt exactly.

Build it with `stet release -o out/layers`, and put out/ on your PATH.

## Using it
With a folder for each model in trees/, such as q80-eu, q80-us and q90-eu:

    layers survey trees/*                      # which trees share each entry
    layers plan trees/* --layers 4 --out plan  # at most 4 layers (8 by default)
    mkdir rebuilt
    layers rebuild plan q80-eu | tar -xp -C rebuilt

`survey` prints a line for each distinct entry, with tabs between its type, mode, bytes, contents
(a SHA-256, a link's text or a device's numbers), path and models. Links are never followed.

`plan` prints how much each layer saves, and creates this folder, which mustn't exist or be in a tree:

| In the plan | What it is |
|-|-|
| layers/1-all.tar, layers/2-eu.tar, … | Each layer's contents |
| remainders/MODEL.tar | What the model gets from no layer |
| a .txt beside each .tar | A list of its entries |
| plan.json | Which models use which layers, and a fingerprint of each surveyed tree |
| report.txt, survey.txt | What `plan` printed, and what `survey` would |

A model is named after its folder, or after more of its path if needed (eu/q80 becomes eu-q80). A
layer has a number, and a word if exactly its models have that word in their names.

`rebuild` prints a model's layers and remainder as one archive. The parts are also ordinary GNU tar
archives, which can be joined in any order and unpacked by `tar -xpi --delay-directory-restore`.
Modes, links, pipes and devices are kept. **Owners, times, extended attributes and hard links aren't**
(see NOTES.md).

The exit code is 0 on success, 1 on a failure and 2 for a wrong command line. On four cores, planning
100 trees of 30,000 files each (17 GB, already cached) took under a minute and 80 MB of memory.

## How far it's checked
**Proved**
- Adding a tree to the survey notes it for exactly the entries that were read from it.
- Whichever layers are chosen, the entries listed for a model's layers and remainder are exactly
  those noted for its tree, with none missing, none extra and none twice. Reading the trees, and
  writing those lists out as archives, is only tested.
- The search returns no more layers than were asked for.
- Apart from saving a plan's folder, the program changes nothing on the disk.

**Checked on every run**
- Each file is hashed again as it's packed, and has to match the survey.
- `rebuild` prints nothing unless the archives add up to the surveyed tree's fingerprint.

**Only tested**
- Types, modes, contents and link text are read correctly, and GNU tar rebuilds awkward trees exactly.
- A plan is whole or absent after a kill, a power cut or a failing disk, and is never saved over
  something or inside a tree.
- Every layer saves bytes, and the report's figures are right.
- The layers are good ones. The search isn't exhaustive: on small random cases it saves at least
  99% of what the best choice would overall, and at least 90% in each.
