# Notes

## Open questions
- **Do owners, times, extended attributes and hard links belong to a tree?** SPEC.md defines an
  entry by its path, type, mode and contents or link text, so they aren't compared or kept. Every
  rebuilt entry belongs to user 0 and is dated 1970, and two hard links become two files. If the
  trees rely on owners, capabilities or SELinux labels, those have to be applied after a rebuild.
  Above all, a set-user-ID file of another user's comes back as root's if root unpacks it.
- **How many layers is "a limited number"?** The user chooses, and the default is 8. The limit is on
  the whole plan, and not on each model.

## Rules that must always hold
1. A model's layers and remainder give back its surveyed tree exactly: nothing is missing, nothing
   is extra, and nothing comes twice.
2. Entries are shared only when their path, type, mode, and contents or link text all agree.
3. A link is only its text. It's never followed, wherever it points.
4. I never get more layers than I asked for, and each one saves bytes.
5. My trees are never changed, and nothing of mine is overwritten.
6. A plan is there whole or not at all. If something can't be read, I'm told and get no plan.
