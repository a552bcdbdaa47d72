# Offline map edit uploader

Reads mappers' offline edits from standard input, uploads them to a map server in connected bundles,
several at once, and prints a receipt for each edit. It swaps temporary numbers for real ids, merges
compatible changes, and sets true conflicts aside for review.

Build it with `stet build`, and try it against the demo's map server:

    python3 demo/map_server.py 8642 &
    export MAP_URL=http://127.0.0.1:8642 MAP_TOKEN=demo
    tmp/main upload --state tmp/state < demo/edits.jsonl
    tmp/main review --state tmp/state

`upload` keeps working for as long as its input is open, and can be killed at any time. The state
folder is what stops a resent edit from being uploaded twice, so keep it, and use it with just one
map. `upload --help` lists the options: `--bundle-size`, `--jobs` and `--patience`.

| Exit code | Meaning |
|-|-|
| 0 | Every edit is settled, which includes set aside, or is waiting for an earlier one |
| 1 | The same, but some lines were rejected or weren't edits |
| 2 | An option or a setting is wrong, or the server refused the token |
| 3 | Nothing was settled for as long as `--patience`. The next run carries on with the edits that are left |
| 4 | The journal is in use or can't be read or written, or the input or output failed |

## Edits
Each is a line of JSON. A phone numbers its edits 1, 2, 3 and so on in `seq`, and may send them in
any order, any number of times. A negative id is one of that phone's temporary numbers. `before` is
the whole feature as the mapper saw it, and `after` is how they left it. Positions have at most
seven decimal places.

    {"phone":"amina","seq":1,"op":"create","id":-1,"after":{"shape":{"point":{"lat":-1.3136,"lon":36.7881}}}}
    {"phone":"amina","seq":2,"op":"create","id":-2,"after":{"shape":{"path":[-1,1]}}}
    {"phone":"amina","seq":3,"op":"change","id":-2,"before":{"shape":{"path":[-1,1]}},"after":{"shape":{"path":[-1,1]},"tags":{"surface":"dirt"}}}
    {"phone":"amina","seq":4,"op":"delete","id":-2,"before":{"shape":{"path":[-1,1]},"tags":{"surface":"dirt"}}}

## Receipts
Each is a line of JSON too. To get a receipt again, a phone resends the edit. Spaces and the order of
its fields and tags needn't be the same.

    {"phone":"amina","seq":1,"status":"uploaded","temporary_id":-1,"id":3}

| Status | Meaning | Final |
|-|-|-|
| `uploaded` | The feature is as the mapper left it | yes |
| `merged` | It has this edit's changes, and keeps what the mapper didn't see, such as someone else's | yes |
| `unchanged` | The map was already that way | yes |
| `set_aside` | It's in the review list. `reason` and `detail` say why | yes |
| `queued` | It's saved, and still to be uploaded | no |
| `waiting` | It's saved, but edit `missing_seq` hasn't arrived | no |
| `rejected` | It isn't saved, because a different edit has its number | yes |

## The map server
- `GET /features?ids=1,2` returns `{"features":[{"id":1,"version":3,"feature":{…}}]}`, and leaves
  out those that don't exist.
- `POST /bundles` takes `{"operations":[…]}`, and applies them in order, all or none. Each has an
  `op` and an `id`. A `create` has a `feature`, an `update` has a `feature` and the `version` that it
  replaces, and a `delete` has that `version`. Versions start at 1 and go up by one. New features have
  the ids -1, -2 and so on within the bundle, and the reply lists their real ones: `{"new_ids":[…]}`.
- It answers 412 if a version is out of date or a point is gone, and the bundle is merged again. It
  answers 413, or 422 with `{"error":"…"}`, to what it won't accept, such as deleting a point that's
  in use. A 401 or 403 stops the run, and anything else is tried again.
- **It has to remember its answer to each `Idempotency-Key`,** even a 412 or a 422, and repeat that
  answer without applying anything. Nothing in front of it may answer 413 to a key that it has accepted,
  or that bundle's features are created again.

## What's proved
The numbers are those of the rules in NOTES.md. The proofs are about the uploader's own logic, and
src/plan_rules.stet says what a bundle's plan has to be. They take a lookup to show the map, and the
server to behave as above. Reading the edits, writing the calls, reading the replies and printing are
only tested.

1. **Points first.** Each point of an uploaded path was on the map that was looked up, or is created
   earlier in the bundle, and the bundle hasn't deleted it since.
2. **Temporary numbers.** A number stands only for the one feature that the same phone created under
   it, where a phone is known just by its name and rejected edits don't count. That feature's id is
   what goes into the bundle, and a receipt pairs the number with the id that the server gave. The ids
   in the review list are only tested.
3. **No second feature.** An edit is accepted just once, and sending it again changes nothing in the
   ledger. An upload stays in doubt until the server answers it, and an accepted one settles all of
   its edits. That a restart resends it under the same key, and doesn't plan its edits again, is
   only tested, as is that no two runs share a key.
4. **No overwriting.** Each update is the merge of the mapper's changes with the feature that was
   looked up, as the bundle's earlier edits leave it. A merge keeps all that the mapper changed and
   all that anyone else did. A deletion is only of a feature that's just as the mapper saw it. Both
   name that feature's version. `uploaded`, `merged` and `unchanged` are each given only when true.
5. **Only what's caught up.** A plan sets an edit aside exactly when it can't be read, uses a number
   that has no feature, clashes with the map, or needs a point that's gone. Otherwise it's carried
   out. The list of ids to look up has every real one that the edits name. A refusal sets aside only
   the edit that had the upload's one operation. It's only tested that a bundle's lookup is made
   with that list, that an edit is scheduled with or after those it needs, that each gets its turn
   and halving ends, and that the `reason` and `detail` are the right ones.
6. **Receipts hold.** Each new edit, upload and outcome gets a record for the journal, and a page of
   records reads back as it was written. In each round of work, the page is saved before that round's
   receipts and calls go out. A run doesn't start until the log says that what it read is safe on the
   disk. A receipt that says an edit is saved is about one in the ledger, and within a run the receipt
   for its outcome never changes. It's only tested that a resend gets that receipt and not `rejected`,
   that replaying the journal restores all this, and that a run ends with the right `queued` receipts.
7. **Bundles.** No new upload is over the size limit. That those which are under way at once share
   no feature is only tested.

These are checked on every call, and would stop the program: an edit gets just one outcome, one that
has an outcome isn't put in a new upload, no two uploads in doubt share a key, and an update doesn't
turn a point into a path or back.

The tests play random days of mapping, with moves, reshapes, deletions, refusals, late replies and
crashes. A slow model (src/referees.tests) judges each upload and final receipt, and rule 7 is checked
at each step. Others draw unreadable edits, reused numbers and respelled resends, run the command
through simulated crashes, power cuts, failing disks and lost replies, and kill the real program during
a large upload.
