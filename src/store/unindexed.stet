// Guards a records.pages that has no index. It may be a killed salvage's, or all that's left of a
// flight.
part of store

// Fails if the records file has an intact page that this salvage's wouldn't.
fn check_pages_kept(
  folder: io.Folder,
  salvaged: Index,
  read_page: fn(Entry) -> List<u8> fails io.Error,
) {
  claim if succeeds { are_pages_kept(folder.name_of(records_name), salvaged) }

  records = folder.open(records_name) catch io.Error { reason: :missing, .. } { return }
  held = search.digests_of(records)
  var at_risk = Set.of(held)
  for entry in salvaged.entries {
    if entry.digest is some(digest) { _ = at_risk.swap_remove(digest) }
  }

  if at_risk.is_empty() { return }

  // The payloads of two neighbors may together make a page that no copy has. If that counted as
  // lost, a salvage that was killed before it wrote its index would refuse its own records.
  var previous = List<u8>()
  for position, entry in salvaged.entries {
    invariant every digest in held { at_risk.has(digest) or would_have(salvaged, digest) }
    invariant previous.size == 0
      or (position > 0 and salvaged.entries[position - 1].describes(previous, salvaged.flight))

    bytes = read_checked_page(salvaged.flight, entry, read_page)
    for digest in search.digests_in(previous + bytes) { _ = at_risk.swap_remove(digest) }
    previous = bytes
  }

  if not at_risk.is_empty() { fail StoreError.would_lose_pages }
}

spec fn are_pages_kept(name: Str, salvaged: Index) -> Bool {
  are_records_missing() or any search.digests_of(file, _) returned digests {
    file.name == name and every digest in digests { would_have(salvaged, digest) }
  }
}

// Whether a page with this digest is one of the index's, or lies across two neighbors among them.
spec fn would_have(index: Index, digest: u64) -> Bool {
  any position, entry in index.entries {
    entry.digest == digest or any earlier: List<u8> {
      any later: List<u8> {
        (earlier.size == 0
            or (position > 0 and index.entries[position - 1].describes(earlier, index.flight)))
          and entry.describes(later, index.flight)
          and search.has_digest(earlier + later, digest)
      }
    }
  }
}
