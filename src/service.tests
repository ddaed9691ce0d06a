import web
import ./fake_service { absent }

fn service() -> Service { at("https://gauges.example/v1", 10s) }

fn replying(body: Str) -> web.FakeHttp { web.FakeHttp { replies: [web.reply(200, body)] } }

fn reply(readings: Str) -> Text { fake_service.reply("avon", [readings]) }

fn reading(time: Time, level: Str = "1.25") -> Text { fake_service.reading(time, level) }

test "the latest reading is read, if there is one" {
  with Http = replying(reply(reading(60))) {
    expect service().latest("avon")
      == Answer { observations: [Observation { time: 60, level: 1.25 }] }
  }

  with Http = replying(reply("")) { expect service().latest("avon") == Answer {} }
}

test "there can't be two latest readings, even if their levels are bad" {
  (first, second) = (reading(each(0, 60), each("1.25", "null")), reading(60, each("1.25", "null")))
  with Http = replying(reply("{first},{second}")) {
    expect service().latest("avon") fails error.Error { .. }
  }
}

test "history includes both of its ends" {
  with Http = replying(reply("{reading(120)},{reading(60)}")) {
    answer = service().history("avon", 60, 120)
    expect answer.observations.map(observation => observation.time) == [120, 60]
  }
}

test "a reply that can't be trusted is a failure, and not a lack of observations" {
  body = each(
    "<html>",
    `{"station":"avon"}`,
    `{"station":"avon","observations":null}`,
    `{"station":"avon","observations":[`,
    fake_service.reply("wye", []),
    reply(reading(59)),
    reply(reading(121)),
    reply(`{"time":"noon","level_m":1}`),
  )
  with Http = replying(body) {
    expect service().history("avon", 60, 120) fails error.Error { .. }
  }
}

test "on both routes, a well-formed reply is an answer just if its status is 200" {
  status = u16(each(200..600))
  is_latest = each(true, false)
  with Http = web.FakeHttp { replies: [web.reply(status, reply(reading(60)))] } {
    is_answer = {
      if is_latest { _ = service().latest("avon") } else { _ = service().history("avon", 60, 120) }
      true
    } catch _ {
      false
    }

    expect is_answer == (status == 200)
  }
}

test "an error isn't retried" {
  var http = web.FakeHttp { replies: [web.reply(each(404, 429, 503)), web.reply(200, reply(""))] }
  with Http = edit http {
    expect service().history("avon", 60, 120) fails error.Error { .. }
  }

  expect http.sent.size == 1
}

// ## Bad levels

test "a bad level is skipped on both routes, and is never rounded" {
  level = each(
    absent,
    "null",
    " null\n",
    `"null"`,
    "true",
    `"ice"`,
    `""`,
    `"NaN"`,
    "[1.25]",
    `{"m":1,"m":2}`,
    "1.2345",
    `"1.2345"`,
    "1.2500000000000000000000001",
    "1e-4",
    "1e-400",
    "1e999",
    "9223372036854775.808",
  )
  is_lacking = level.trim() is "null" | ""
  with Http = replying(reply(reading(60, level))) {
    expect service().latest("avon")
      == Answer { skipped: [60], garbled: if is_lacking { [] } else { [60] } }
  }

  with Http = replying(reply("{reading(120)},{reading(90, level)},{reading(60)}")) {
    expect service().history("avon", 60, 120) == Answer {
      observations: [Observation { time: 120, level: 1.25 }, Observation { time: 60, level: 1.25 }],
      skipped: [90],
      garbled: if is_lacking { [] } else { [90] },
    }
  }
}

test "a level that's exact is good, even with zeros, an exponent or quotes" {
  (level, expected) = each(
    ("2", "2.000"),
    ("-0", "0.000"),
    (" -0.05\n", "-0.050"),
    ("1.2500000000000000000000000", "1.250"),
    ("125e-2", "1.250"),
    ("1.2345E1", "12.345"),
    (`"1.25"`, "1.250"),
    (`"\u0031"`, "1.000"),
    ("9223372036854775.807", "9223372036854775.807"),
  )
  with Http = replying(reply(reading(60, level))) {
    expect service().latest("avon").observations[0].level.text() == expected
  }
}

test "a bad level excuses nothing else that's wrong with a reply" {
  body = each(
    reply(reading(59, "null")),
    reply(reading(121, absent)),
    reply("{reading(60, "null")},{reading(121)}"),
    reply(reading(60, "null")).replace("avon", "wye"),
    reply(reading(60, "null")).trim_suffix("}"),
    reply(reading(60, "NaN")),
    reply(reading(60, "1.")),
    reply(reading(60, `null,"level_m":1`)),
    reply(`{"time":"noon","level_m":null}`),
    reply(`{"time":null,"level_m":null}`),
    reply(`{}`),
    reply("null"),
  )
  with Http = replying(body) {
    expect service().history("avon", 60, 120) fails error.Error { .. }
  }
}

// The model of a level: Json's own reader, which refuses anything that isn't exactly a Level.
data StrictReading is Json { level_m: Level }

type Digits = List<Digit> where it.size <= 6
type Digit = Int where 0 <= it <= 9
type Exponent = Int where -20 <= it <= 20

test "a level is skipped just if a strict reader refuses it, and otherwise is the same" (
  whole: i16,
  decimals: Digits,
  exponent: Exponent?,
  is_quoted: Bool,
) {
  var level = "{whole}"
  if not decimals.is_empty() { level.add(".{decimals.map(digit => "{digit}").join("")}") }
  if exponent is some(power) { level.add("e{power}") }
  sent = reading(60, if is_quoted { json.quote(level) } else { level })
  expected = match json.try_decode<StrictReading>(sent) {
    some(strict) => Answer { observations: [Observation { time: 60, level: strict.level_m }] }
    none => Answer { skipped: [60], garbled: [60] }
  }

  with Http = replying(reply(sent)) { expect service().latest("avon") == expected }
}
