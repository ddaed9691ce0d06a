// The gauge service. README.md describes its two routes.
import error
import json { Json }
import web
import ./records { Level, Observation }
import ./stations
import ./utc { Time }

pub type Service { api: web.Client }
  claim @api.retry is none and @api.network?.reuse == :never

pub spec fn Service.timeout(self) -> Duration? { @api.timeout }

// The client doesn't retry, because each failed attempt has to be charged to a station's budget.
// Nor does it reuse connections. If one of those is lost, there's no telling whether the station
// failed or the service had just closed it, and the client sends the request again.
pub fn at(url: Url, timeout: Duration) -> Service {
  claim if succeeds { result.timeout() == timeout }

  Service {
    api: web.Client { site: web.site(url), timeout, network: web.Network { reuse: :never } },
  }
}

data Reply is Json { station: Text, observations: List<Reading> }
data Reading { time: Text, level_m: Level }

// Whether a reply for this station has had just these observations. One that was dropped from a
// reply would count as missed.
spec fn was_replied(station: stations.Id, observations: [Observation]) -> Bool {
  any web.Response.parse_json<Reply>(_) returned reply {
    reply.station == station
      and reply.observations.size == observations.size
      and every index, reading in reply.observations {
        utc.parse(reading.time) == observations[index].time
          and reading.level_m == observations[index].level
      }
  }
}

// Only a 200 is an answer. A 202 or a 206 may leave out observations that the service has.
spec fn was_answered() -> Bool {
  any web.Http.send(_, _, _) returned :ok(:response(response)) { response.status == 200 }
}

// Returns none if the station has never reported.
pub fn Service.latest(self, station: stations.Id) -> Observation? {
  claim if succeeds { was_answered() }
  claim web.Client.request.calls.size == 1
  claim before web.Http.send(_, route, _) { route.network?.reuse == :never }
  claim if succeeds {
    if result is some(observation) {
      was_replied(station, [observation])
    } else {
      was_replied(station, [])
    }
  }

  observations = @get("/stations/{station}/latest").observations_of(station)
  if observations.size > 1 {
    fail error.other("the reply has more than one latest reading")
  }

  observations.first()
}

// Returns every observation that the service has from `first` to `last`, including both.
pub fn Service.history(self, station: stations.Id, first: Time, last: Time) -> List<Observation> {
  claim if succeeds { was_answered() }
  claim web.Client.request.calls.size == 1
  claim before web.Http.send(_, route, _) { route.network?.reuse == :never }
  claim if succeeds { was_replied(station, result) }
  claim if succeeds {
    every observation in result { first <= observation.time <= last }
  }

  reply = @get("/stations/{station}/observations?from={utc.format(first)}&to={utc.format(last)}")
  observations = reply.observations_of(station)
  if observations.any(observation => not (first <= observation.time <= last)) {
    fail error.other("the reply has an observation that wasn't asked for")
  }

  observations
}

fn Service.get(self, path: Url) -> Reply {
  request = web.Request {
    headers: [("accept", "application/json")],
    decompress: true,
    allow_close_delimited: true,  // JSON that's cut off doesn't parse.
  }

  response = @api.request(path, request)
  if response.status != 200 {
    fail error.other("the reply's status is {response.status}, and not 200")
  }

  response.parse_json<Reply>()
}

fn Reply.observations_of(self, station: stations.Id) -> List<Observation> {
  if @station != station {
    fail error.other("the reply is for another station, {@station}")
  }

  @observations.map(reading => Observation {
    time: utc.parse(reading.time) else fail error.other("the reply has a bad time, {reading.time}"),
    level: reading.level_m,
  })
}
