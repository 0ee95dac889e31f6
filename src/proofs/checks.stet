// Lemmas for counting the checks' lines, and for lodging's nights.
part of checks

// These two let a claim on one check carry over to a list of many.
proof fn lines_add_up(first: [Finding], second: [Finding], subject: Subject, field: Field) {
  about lines_on(first + second, subject, field)

  claim lines_on(first + second, subject, field)
    == lines_on(first, subject, field) + lines_on(second, subject, field)
}

proof fn other_fields_have_no_line(
  found: [Finding],
  severity: Severity,
  own_fields: [Field],
  subject: Subject,
  field: Field,
) {
  about are_all_on(found, severity, own_fields), lines_on(found, subject, field)

  claim if are_all_on(found, severity, own_fields) and not own_fields.has(field) {
    lines_on(found, subject, field) == 0
  }
}

// So the one warning is there just if the lodging as a whole has too many nights.
pub proof fn one_receipt_is_first_to_outlast(sheet: Sheet) {
  claim range_list(0, sheet.receipts.size).count(at => is_first_to_outlast(sheet, :receipt(at)))
    == Int(outlast_trip(sheet.receipts, sheet.legs))

  count_first_to_outlast(sheet, sheet.receipts.size)
}

proof fn count_first_to_outlast(sheet: Sheet, count: Int) {
  require 0 <= count <= sheet.receipts.size

  claim range_list(0, count).count(at => is_first_to_outlast(sheet, :receipt(at)))
    == Int(outlast_trip(sheet.receipts[..count], sheet.legs))

  if count > 0 { count_first_to_outlast(sheet, count - 1) }
}

// If two stays have any night in common, they have the later of their first nights.
proof fn overlap_is_common_night(one: Receipt, other: Receipt) {
  claim if stay_of(other) is some(stay) {
    stay.overlaps(stay_of(one)) == have_common_night(one, other)
  }

  if stay_of(one) is some(first) and stay_of(other) is some(second) and second.overlaps(first) {
    night = max(first.check_in, second.check_in)
    prove is_for_night(one, night) and is_for_night(other, night)
  }
}
