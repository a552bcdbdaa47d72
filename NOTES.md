# Notes

## Open questions about the spec
- **What if two phones have one name, or one loses its data and keeps its name?** Here they're one
  phone. The newcomer's edits are rejected while their `seq` is taken, but its later ones are accepted,
  and their temporary numbers mean the *old* features. So a path can go through the wrong points, with
  the receipt `uploaded`. Holding a phone back after a rejection would catch most of this, but one
  garbled resend would then stop it. An id that's new at each install would catch it all.
- **What if the server keeps failing for just some bundles?** Here each holds its job while it's tried
  again, so four of them stop everyone's edits, even after a restart, until `--jobs` is raised. A
  lasting 400 or 500 does that, and so does a position on the map with eight decimal places. A 403 for
  one bundle ends every run. They could give up their jobs, but an upload that's in doubt can't safely
  be set aside.
- **Should a line that isn't JSON use up its number?** Here it doesn't, since it may have been damaged
  on the way. So if a phone always writes one edit with `NaN` or in Latin-1, all its later edits wait,
  and only their `missing_seq` tells it why.
- **Is an edit caught up in the one before it?** Here a change to a value that a set-aside edit had
  changed is a `conflict`, though `depends` might suit it better. Tagging a path is set aside if the
  phone shows it with a new point that was set aside, though the tag alone could be merged.
- **Which map server?** SPEC.md names none, so the program speaks a small JSON API of its own. It
  needs the server to apply a bundle whole or not at all, and to remember its answer to each
  idempotency key. OpenStreetMap's API has no such keys, so it would need an adapter that keeps them.
  The keys are random and only the journal has them, so if it's lost, cut short or restored from a
  backup, resent edits are created again. Keys made from the phone and `seq` would prevent that, if the
  server kept one for each edit.
- **How do edits and receipts travel?** Here they're lines of JSON on standard input and output.
  Whatever carries them to and from the phones has to check that a phone is who it says it is.
- **Are two changes to one path's points compatible?** Here they aren't, unless they're the same
  change, since a spliced line could be one that neither mapper walked.
- **When are two bundles independent?** Here, when their edits name no feature in common. Two things
  can't be known in time: a point that someone else has added to a path, and that a real id is that
  of a new feature whose reply is still on its way. The server's checks keep both safe.
- **How does a review end?** Here a reviewer sends a new edit, as any phone would. Nothing marks the
  old one as dealt with, so the review list only grows, oldest first.

## Rules that must always hold
1. A path is never uploaded before its points exist or are in the same bundle.
2. Two phones' temporary numbers are never confused.
3. A resent edit never creates a second feature, whatever crashed or was lost in between.
4. Conflicting values are never silently overwritten.
5. Only the edits that are caught up in a conflict are set aside. The rest reach the map.
6. An edit that a receipt says is saved is never lost, and a final receipt never changes.
7. No bundle is over the size limit, and bundles that are uploaded at once share no feature.

## Other rules
- An edit is applied or set aside whole. A later edit to the same feature is judged by itself.
- An edit that uses a new feature is set aside if the edit that creates it was. The new points of a
  path that's set aside are still uploaded, for the reviewer to use.
- Changing a deleted feature, deleting a changed one, and drawing through a deleted point are
  conflicts. Deleting a deleted feature isn't.
- If the server refuses a bundle, it's halved until one edit is refused alone, and that one is set
  aside.
- If a phone edits a new feature that it found on the map before the reply to its upload arrived, the
  rest of that upload's bundle waits for the phone's.
- An edit that has a phone and a number but is otherwise invalid is set aside, and uses up its number.
  A line without them, or that isn't JSON in UTF-8, gets no receipt, and is reported on standard error.
- A temporary number is for life. If a phone creates a second feature with it, that edit and each later
  one that uses the number are set aside. An invalid edit counts too, if its `op` is `create` and its
  `id` can be read, but a rejected one doesn't.
- A phone that loses its data has to take a new name.
- Where two phones conflict, the one that's uploaded first wins.
- Edits that arrive within half a second are scheduled together. Unconnected ones never share a bundle.
- An upload that was in doubt is resent as it was, even if `--bundle-size` has since been lowered.
- While the input is open, a failing server is retried without end.
- One `upload` runs on a state folder at a time, and `review` may run beside it.
- `upload` may have to copy the journal when it starts, and exits with 4 if there's no room for that.
- Nothing is ever dropped from the journal, and a run holds it all in memory: about 500 bytes on disk
  and 800 in memory for each edit.
