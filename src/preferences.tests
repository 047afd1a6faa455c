test "with no settings, she bills quarters of an hour, rounded down" {
  expect parse(`{}`).billing() == Billing { unit: 15, direction: :down }
}

test "settings that make no sense are refused" {
  expect parse(
    each(
      `{"billing_unit_minutes": 0}`,
      `{"billing_unit": 6}`,
      `{"round_week": "up"}`,
      `{"sheet_times": "hours"}`,
      `{"sheet_times": "Decimal"}`,
      `{"sheet_times": ""}`,
      `{"sheet_times": null}`,
      `{"sheet_times": 1}`,
      `{"sheet_times": {"decimal": null}}`,
      `{"hours": {"mon": ["17:00-09:00"]}}`,
      `{"hours": {"monday": []}}`,
      `{"projects": [{"name": " "}]}`,
    )
  ) fails json.Error { .. }
}
