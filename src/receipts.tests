import ./itinerary { Timeline }
import ./samples { sample_receipt }

fn split_of(receipt: Receipt) -> Split {
  receipt.split(policies.example(), PersonalDays(Timeline([]), Set()))
}

fn parts(receipt: Receipt) -> Text {
  split = split_of(receipt)
  "{split.total} = {split.allowed} + {split.personal_part} personal + {split.over_limit} over"
}

test "spending is allowed up to its category's limit" {
  expect parts(sample_receipt(:ground, 80)) == "80.00 = 80.00 + 0.00 personal + 0.00 over"
  expect parts(sample_receipt(:ground, 80.01)) == "80.01 = 80.00 + 0.00 personal + 0.01 over"
  expect parts(sample_receipt(:fare, 5000)) == "5000.00 = 5000.00 + 0.00 personal + 0.00 over"
}

test "an own meal or personal spending is never allowed, which isn't being over a limit" {
  receipt = sample_receipt(each(Category.meal, Category.personal), 12)
  expect parts(receipt) == "12.00 = 0.00 + 0.00 personal + 0.00 over"
  expect split_of(receipt).never_allowed == 12
  expect split_of(Receipt { ..receipt, personal: 2 }).never_allowed == 10
}

test "a hotel's limit is for each night, and applies after the personal part comes off" {
  hotel = Receipt {
    ..sample_receipt(:lodging, 540),
    nights: 3,
    personal: 20,
    currency: "GBP",
    rate: 1.27,
  }

  expect parts(hotel) == "685.80 = 600.00 + 25.40 personal + 60.40 over"
}

test "nights don't raise another category's limit" {
  taxi = Receipt { ..sample_receipt(:ground, 100), nights: 3 }
  expect parts(taxi) == "100.00 = 80.00 + 0.00 personal + 20.00 over"
}

test "two halves that would each round up don't gain a cent" {
  receipt = Receipt { ..sample_receipt(:other, 20.10), personal: 10.05, currency: "EUR", rate: 1.5 }
  expect parts(receipt) == "30.15 = 15.07 + 15.08 personal + 0.00 over"
}

test "a dinar's third place counts" {
  receipt = Receipt { ..sample_receipt(:other, 1.004), currency: "KWD", rate: 3.25 }
  expect parts(receipt) == "3.26 = 3.26 + 0.00 personal + 0.00 over"
}
