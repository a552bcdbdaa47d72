# Notes

## Open questions about the spec
- **Which map server?** SPEC.md names none, so the program speaks a small JSON API of its own. It
  needs the server to apply a bundle whole or not at all, and to remember its answer to each
  idempotency key. OpenStreetMap's API has no such keys, so it would need an adapter that keeps them.
- **How do edits and receipts travel?** Here they're lines of JSON on standard input and output.
  Whatever carries them to and from the phones has to check that a phone is who it says it is.
- **Are two changes to one path's points compatible?** Here they aren't, unless they're the same
  change, since a spliced line could be one that neither mapper walked.

## Rules that must always hold
1. A path is never uploaded before its points exist or are in the same bundle.
2. Two phones' temporary numbers are never confused.
3. A resent edit never creates a second feature, whatever crashed or was lost in between.
4. Conflicting values are never silently overwritten.
5. Only the edits that are caught up in a conflict are set aside. The rest reach the map.
6. An edit that has a receipt is never lost, and a final receipt never changes.
7. No bundle is over the size limit, and bundles that are uploaded at once share no feature.
