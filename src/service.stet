// The gauge service. README.md describes its two routes.
import error
import json { Json }
import web
import ./records { Level, Observation }
import ./stations
import ./utc { Time }

pub type Service { api: web.Client }
  claim @api.retry is none and @api.network?.reuse == :never

pub spec fn Service.timeout(self) -> Duration? { @api.timeout }

// The client doesn't retry, because each failed attempt has to be charged to a station's budget.
// Nor does it reuse connections. If one of those is lost, there's no telling whether the station
// failed or the service had just closed it, and the client sends the request again.
pub fn at(url: Url, timeout: Duration) -> Service {
  claim if succeeds { result.timeout() == timeout }

  Service {
    api: web.Client { site: web.site(url), timeout, network: web.Network { reuse: :never } },
  }
}

data Reply is Json { station: Text, observations: List<Reading> }

// The level is read on its own, so that a bad one doesn't fail the whole reply.
data Reading { time: Text, level_m: json.RawJson? }

// Returns none if the level is bad, which is if it's absent or isn't exactly a Level.
fn Reading.level(self) -> Level? { json.try_decode<Level>(try @level_m?.text()) }

// A level that's null or absent says that the service lacks the reading. Any other bad level is
// garbled: the service has the reading, but not in a form that can be saved.
fn Reading.is_garbled(self) -> Bool {
  @level() is none and @level_m is some(level) and level.text() != "null"
}

// A reply's observations with good levels, the time of each bad level, and of those the ones that
// are garbled, in the reply's order.
pub data Answer {
  observations: List<Observation> = [],
  skipped: List<Time> = [],
  garbled: List<Time> = [],
}

// Whether a reply for this station has had just these good and bad levels. A good one that was
// dropped from a reply would count as missed.
spec fn was_replied(station: stations.Id, answer: Answer) -> Bool {
  any web.Response.parse_json<Reply>(_) returned reply {
    reply.station == station and answer.is_from(reply.observations)
  }
}

spec fn Answer.is_from(self, readings: [Reading]) -> Bool {
  good = readings.filter_map(reading => Observation {
    time: try utc.parse(reading.time),
    level: try reading.level(),
  })

  bad = readings.filter_map(reading => if reading.level() is none {
    utc.parse(reading.time)
  } else {
    none
  })

  garbled = readings.filter_map(reading => if reading.is_garbled() {
    utc.parse(reading.time)
  } else {
    none
  })

  (@observations == good and @skipped == bad and @garbled == garbled)
    and good.size + bad.size == readings.size
}

// Whether the reply is for this station, and each of its times can be read and is in this range.
spec fn Reply.is_within(self, station: stations.Id, first: Int, last: Int) -> Bool {
  @station == station and every reading in @observations {
    utc.parse(reading.time) is some(at) and first <= at <= last
  }
}

// Only a 200 is an answer. A 202 or a 206 may leave out observations that the service has.
spec fn was_answered() -> Bool {
  any web.Http.send(_, _, _) returned :ok(:response(response)) { response.status == 200 }
}

// The answer has no observation if the station has never reported, or its latest level is bad.
pub fn Service.latest(self, station: stations.Id) -> Answer {
  claim if succeeds { was_answered() }
  claim web.Client.request.calls.size == 1
  claim before web.Http.send(_, route, _) { route.network?.reuse == :never }
  claim if succeeds { was_replied(station, result) }
  claim if succeeds { result.observations.size + result.skipped.size <= 1 }

  // Once a reply is parsed, its levels can't fail it.
  claim if fails {
    Service.get failed _
      or any Service.get returned reply {
        reply.station != station
          or reply.observations.size > 1
          or any reading in reply.observations { utc.parse(reading.time) is none }
      }
  }

  answer = @get("/stations/{station}/latest").answer_for(station)
  if answer.observations.size + answer.skipped.size > 1 {
    fail error.other("the reply has more than one latest reading")
  }

  answer
}

// Returns every observation that the service has from `first` to `last`, including both.
pub fn Service.history(self, station: stations.Id, first: Time, last: Time) -> Answer {
  claim if succeeds { was_answered() }
  claim web.Client.request.calls.size == 1
  claim before web.Http.send(_, route, _) { route.network?.reuse == :never }
  claim if succeeds { was_replied(station, result) }
  claim if succeeds {
    (every observation in result.observations { first <= observation.time <= last })
      and every at in result.skipped { first <= at <= last }
  }

  // Once a reply is parsed, its levels can't fail it.
  claim if fails {
    Service.get failed _
      or any Service.get returned reply { not reply.is_within(station, first, last) }
  }

  reply = @get("/stations/{station}/observations?from={utc.format(first)}&to={utc.format(last)}")
  answer = reply.answer_for(station)
  if answer.observations.any(observation => not (first <= observation.time <= last))
      or answer.skipped.any(at => not (first <= at <= last)) {
    fail error.other("the reply has an observation that wasn't asked for")
  }

  answer
}

fn Service.get(self, path: Url) -> Reply {
  request = web.Request {
    headers: [("accept", "application/json")],
    decompress: true,
    allow_close_delimited: true,  // JSON that's cut off doesn't parse.
  }

  response = @api.request(path, request)
  if response.status != 200 {
    fail error.other("the reply's status is {response.status}, and not 200")
  }

  response.parse_json<Reply>()
}

fn Reply.answer_for(self, station: stations.Id) -> Answer {
  claim if succeeds { result.is_from(@observations) }

  if @station != station {
    fail error.other("the reply is for another station, {@station}")
  }

  var answer = Answer {}
  for reading in @observations {
    time = utc.parse(reading.time) else fail error.other("the reply has a bad time, {reading.time}")
    match reading.level() {
      some(level) => answer.observations.push(Observation { time, level })
      none => {
        answer.skipped.push(time)
        if reading.is_garbled() { answer.garbled.push(time) }
      }
    }
  }

  answer
}
