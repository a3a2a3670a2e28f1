import json
import ./helpers { monday }

const standing = Approval(monday([]), 1)

// The same approval as it's saved, with these fields after its revision.
fn saved_with(fields: Str) -> Text {
  revision = `"revision":1`
  "{json.encode(standing).cut_text(revision).0}{revision},{fields}}"
}

test "a withdrawal is saved as it always has been" {
  (blaming, fields): (Text?, Text) = each(
    (some("Gale"), `"withdrawn_by":"Gale","is_forecast_to_blame":true`),
    (some("current rules"), `"withdrawn_by":"current rules","is_forecast_to_blame":true`),
    (none, `"withdrawn_by":"current rules","is_forecast_to_blame":false`),
  )
  expect json.encode(standing.withdrawn(blaming)) == saved_with(fields)
  expect json.decode<Approval>(saved_with(fields)).blamed_forecast() == blaming
}

test "an older page's withdrawal is put down to its forecast, unless it names the rules" {
  (name, blamed): (Text, Text?) = each(("Gale", some("Gale")), ("current rules", none))
  approval = json.decode<Approval>(saved_with("\"withdrawn_by\":\"{name}\""))
  expect approval.is_withdrawn() and approval.blamed_forecast() == blamed
}
