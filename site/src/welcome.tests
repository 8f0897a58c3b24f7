import codec
import json
import sha256

// It's grown afresh at each visit until she first changes it, so a change to how clovers grow would
// alter plants that she already has.
test "the first meadow is always exactly the same" {
  expect codec.hex(sha256.sha256(json.encode(first_meadow())))
    == "8614a077b77dbd093e0ce402a04633453b545c2a5c643e937b436079c0b8696c"
}
