import ./refusal { Refusal }

test "an integer has to be in its range, and is kept in one spelling" {
  mtu = ValueType.integer(68, 9000)
  expect mtu.parse("68") == :value("68") and mtu.parse("+09000") == :value("9000")
  expect mtu.parse(each("67", "9001", "", "1e3", "99999999999999999999")) fails Refusal {
    message: "the value has to be a whole number from 68 to 9000",
  }
}

test "a choice may be abbreviated" {
  action = ValueType.choice(["accept", "deny", "drop"])
  expect action.parse("a") == :value("accept")
  expect action.parse("d") fails Refusal { message: "`d` is ambiguous: deny, drop" }
  expect action.parse("x") fails Refusal { message: "there's no choice `x` here" }
}

expect ValueType.address.parse("2001:DB8:0::1") == :value("2001:db8::1")
expect ValueType.address.parse("10.0.0") fails Refusal { .. }
expect ValueType.network.parse("10.1.0.0/16") == :value("10.1.0.0/16")
expect ValueType.network.parse("10.1.0.1/16") fails Refusal { .. }

expect ValueType.text.parse("") == :value("")
expect ValueType.text.parse("x".repeat(1_000)) == :value("x".repeat(1_000))
expect ValueType.text.parse("x".repeat(1_001)) fails Refusal { .. }

expect ValueType.reference(["firewall", "zone"]).parse("lan")
  == :reference(["firewall", "zone", "lan"])

expect ValueType.reference(["zone"]).parse("two words") fails Refusal { .. }

expect is_name("ge-0/0/1.5") and is_name("x".repeat(64))
expect not is_name("") and not is_name("x".repeat(65)) and not is_name("[a]") and not is_name("a?")
