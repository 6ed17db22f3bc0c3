# Notes

## Open questions
- **Do owners, times, extended attributes and hard links belong to a tree?** SPEC.md defines an
  entry by its path, type, mode and contents or link text, so they aren't compared or kept. Every
  rebuilt entry belongs to user 0 and is dated 1970, and two hard links become two files. If the
  trees rely on owners, capabilities or SELinux labels, those have to be applied after a rebuild.
  Above all, a set-user-ID file of another user's comes back as root's if root unpacks it.
- **How many layers is "a limited number"?** The user chooses, and the default is 8. The limit is on
  the whole plan, and not on each model.
- **Is one folder that's given twice two models?** `q80 ./q80` is refused, but by a link or a path
  that gives it another name it counts twice, which adds to the savings. That lets two models share
  a tree. The alternative is to refuse it.
- **Does every folder name have to work as a model's?** A name of over 251 bytes, or one that starts
  with `.partial-tree-of-`, can't name its remainder's files, so `plan` fails after the survey. A
  link with another name gets around it. The alternative is to number the remainders' files.

## Rules that must always hold
1. A model's layers and remainder give back its surveyed tree exactly: nothing is missing, nothing
   is extra, and nothing comes twice.
2. Entries are shared only when their path, type, mode, and contents or link text all agree.
3. A link is only its text. It's never followed, wherever it points.
4. I never get more layers than I asked for, and each one saves bytes.
5. My trees are never changed, and nothing of mine is overwritten.
6. A plan is there whole or not at all. If something can't be read, I'm told and get no plan.

## Other rules
- An entry costs its file's size or its link's length. Folders, pipes and devices cost nothing, so
  they go into the layers that fit but never earn one. Tar's headers and padding aren't counted.
- Contents are compared by size and SHA-256. Devices also have to agree in their numbers.
- The mode is all 12 bits, and the top folder is an entry too. A file can be shared even if the
  folder that it's in has different modes, so an archive may lack its files' folders.
- An entry may be in several layers, as long as no model uses two of them.
- A socket shows in a survey, but makes `plan` fail, since tar can't hold one.
- A tree that's named by a link on the command line is opened. Mounts inside a tree are entered.
- Trees should be left alone during a run. Each is walked twice, and a change to an entry between
  the walks fails the run, even a new owner or hard link. After that, only surveyed bytes that are
  gone when they're packed do, and otherwise the plan has the tree as it was surveyed.
- Sparse files are stored in full.
- A plan can only be read by its owner, since it may hold files that were private in the trees.
- A plan that's killed leaves `.partial-tree-of-NAME` beside it. The next run for that name removes
  the unfinished plan in there, with anything that has been put into it.
- If the report can't be printed, `plan` exits with 1, but the plan has been saved.
- The same trees, given by the same paths in the same order, give the same plan, byte for byte.
- In listings, spaces, backslashes, control characters and bytes that aren't UTF-8 are written `\xNN`.
- `rebuild` refuses an archive that has anything after its end marker, even zeros.
- `rebuild` won't print its archive to a terminal.
