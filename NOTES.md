# Notes

## Open questions about the spec
1. **Does a seller's declaration decide a chain?** The spec only says that lists are compared with declarations. Here a link also fails unless its system declared that the account belongs to the party before it. Nothing else ties one link to the next, so otherwise any two listed sellers could be joined.
2. **Does a garbled line keep the grant that it used to make?** Here it doesn't. A list replaces the one before, so that authorization ends, and the mended line starts a new one. Guessing could keep a grant that the publisher meant to narrow.
3. **Is a line with changed limits the same authorization?** Here it's a new one, which starts at the instant when the old one ends.
4. **Who speaks for a domain?** The service fetches nothing, so staff check that for themselves and appoint one account as the domain's manager.

## What must always hold
1. A chain passes only if every handoff was authorized at the time of sale, and a chain that fails names its first bad link.
2. Reordering or repeating lines never changes an authorization's start date.
3. An unreadable line is reported by number and never treated as a new grant.
4. The past is never rewritten: no later list or declaration changes the verdict on a recorded sale.
5. No sale is counted twice, and a preview reports just the volume that the withdrawal would cut off, without withdrawing anything.
6. Only a domain's manager changes its list or declarations, and only that manager and staff see its sales.
