import web

fn service() -> Service { at("https://gauges.example/v1", 10s) }

fn replying(body: Str) -> web.FakeHttp { web.FakeHttp { replies: [web.reply(200, body)] } }

fn reply(readings: Str) -> Text { "\{\"station\":\"avon\",\"observations\":[{readings}]\}" }

fn reading(time: Time) -> Text { "\{\"time\":\"{utc.format(time)}\",\"level_m\":1.25\}" }

test "the latest reading is read, if there is one" {
  with Http = replying(reply(reading(60))) {
    expect service().latest("avon") == Observation { time: 60, level: 1.25 }
  }

  with Http = replying(reply("")) { expect service().latest("avon") is none }
}

test "there can't be two latest readings" {
  with Http = replying(reply("{reading(0)},{reading(60)}")) {
    expect service().latest("avon") fails error.Error { .. }
  }
}

test "history includes both of its ends" {
  with Http = replying(reply("{reading(120)},{reading(60)}")) {
    expect service().history("avon", 60, 120).map(observation => observation.time) == [120, 60]
  }
}

test "a reply that can't be trusted is a failure, and not a lack of observations" {
  body = each(
    "<html>",
    `{"station":"avon"}`,
    `{"station":"avon","observations":null}`,
    `{"station":"avon","observations":[`,
    `{"station":"wye","observations":[]}`,
    reply(reading(59)),
    reply(reading(121)),
    reply(`{"time":"noon","level_m":1}`),
    reply(`{"time":"1970-01-01T00:01:00Z","level_m":null}`),
  )
  with Http = replying(body) {
    expect service().history("avon", 60, 120) fails error.Error { .. }
  }
}

test "on both routes, a well-formed reply is an answer just if its status is 200" {
  status = u16(each(200..600))
  is_latest = each(true, false)
  with Http = web.FakeHttp { replies: [web.reply(status, reply(reading(60)))] } {
    is_answer = {
      if is_latest { _ = service().latest("avon") } else { _ = service().history("avon", 60, 120) }
      true
    } catch _ {
      false
    }

    expect is_answer == (status == 200)
  }
}

test "an error isn't retried" {
  var http = web.FakeHttp { replies: [web.reply(each(404, 429, 503)), web.reply(200, reply(""))] }
  with Http = edit http {
    expect service().history("avon", 60, 120) fails error.Error { .. }
  }

  expect http.sent.size == 1
}
