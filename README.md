# layers

Surveys many television software trees, and proposes shared layers from which each model's tree can
be rebuilt exactly.

Build it with `stet release -o out/layers`, and put out/ on your PATH.

## Using it
With a folder for each model in trees/, such as q80-eu, q80-us and q90-eu:

    layers survey trees/*                      # which trees share each entry
    layers plan trees/* --layers 4 --out plan  # at most 4 layers (8 by default)
    mkdir rebuilt
    layers rebuild plan q80-eu | tar -xp -C rebuilt

`survey` prints a line for each distinct entry, with tabs between its type, mode, bytes, contents
(a SHA-256, a link's text or a device's numbers), path and models. Links are never followed.

`plan` prints how much each layer saves, and creates this folder, which mustn't exist or be in a tree:

| In the plan | What it is |
|-|-|
| layers/1-all.tar, layers/2-eu.tar, … | Each layer's contents |
| remainders/MODEL.tar | What the model gets from no layer |
| a .txt beside each .tar | A list of its entries |
| plan.json | Which models use which layers, and a fingerprint of each surveyed tree |
| report.txt, survey.txt | What `plan` printed, and what `survey` would |

A model is named after its folder, or after more of its path if needed (eu/q80 becomes eu-q80). If
the paths as typed don't tell the trees apart, their full paths are used, with links resolved. A
layer has a number, and a word if exactly its models have that word in their names.

`rebuild` prints a model's layers and remainder as one archive. The parts are also ordinary GNU tar
archives, which can be joined in any order and unpacked by `tar -xpi --delay-directory-restore`.
Modes, links, pipes and devices are kept. **Owners, times, extended attributes and hard links aren't**
(see NOTES.md).

The exit code is 0 on success, 1 on a failure and 2 for a wrong command line. On four cores, planning
100 equal trees of 30,000 files each (17 GB, already cached) took half a minute and 55 MB of memory.
Memory grows with the number of distinct entries, and part of the time with that times the number of
trees: 2,000 trees with 200 entries of their own each took over 20 seconds.

## How far it's checked
The proofs are about runs that finish. That a plan can be made for good trees at all is only tested.

**Proved**
- Adding a tree to the survey notes it for exactly the entries that it's given. Reading them from the
  disk, and adding the trees in the order named, is only tested.
- Whichever layers are chosen, the entries that are handed over to be packed into a model's layers
  and remainder are exactly those noted for its tree, with none missing, none extra and none twice.
  These are the layers that the plan names for that model. The proof stops at those lists and names:
  writing them as archives, listings and plan.json, and reading them back, is only tested.
- No two models or layers have the same name, and no two archives do. Each layer's list of models
  agrees with each model's list of layers.
- A plan has no more layers than the command line allows. Each is chosen for two trees or more, and
  holds an entry that costs bytes. What an entry costs is only tested.
- Two entries have the same line in a listing only if their path, type, mode, and size and digest,
  link text or device numbers all agree. That the fingerprint is a hash of those lines is only tested.
- Apart from saving a plan's folder, the program changes nothing on the disk, and `survey` and
  `rebuild` save nothing. The folder is only saved once it's been found to be outside every tree,
  with permissions for its owner alone, and never in place of another.
- Below a tree's top, the survey and the packing only use calls that don't follow links.

The last two are about what's asked of Stet's library. That it does so on a disk is only tested.
Being outside a tree goes by paths with their links resolved, so a second mount of a tree isn't seen.

**Checked on every run**
- A file's size and modification time have to be the same after it's hashed as before.
- Once a tree has been read, it's walked again, and has to have the same paths, types, modes, sizes
  and change times. A change within one tick of the disk's clock that keeps all those isn't seen.
- Each file is hashed again as it's packed or rebuilt, and has to match.
- `rebuild` prints nothing unless the archives add up to the surveyed tree's fingerprint. If an
  archive's file changes after that check, `rebuild` fails partway, so look at its exit code.

**Only tested**
- Types, modes, contents and link text are read correctly, and GNU tar rebuilds awkward trees exactly.
  The listings, fingerprints and plan.json agree with Python's reading of those trees and archives.
  Real devices are only tried if the tests run as root.
- `rebuild` refuses an archive that has a byte changed, cut off or added, and well-formed archives
  that differ from the survey in any one detail. It doesn't check the .txt files.
- If a file is rewritten, replaced or removed during a run, a file, folder or link is moved, or a link
  takes the place of a file or a folder, the run fails or has the tree as it was before or after.
  One change is tried at a time.
- Different folders get names that end their own paths, however those are typed.
- A disk error during a survey never leaves an entry out.
- A plan is whole or absent after a kill, a power cut or a failing disk.
- The report's figures are right.
- The layers are good ones. The search isn't exhaustive: on 150 small fixed cases it saves at least
  99% of what the best choice would overall, and at least 90% in each. Those aren't bounds. Other
  small cases have got 84%, and 200 trees that differ at random can get about two thirds of what an
  even split into layers would save.
