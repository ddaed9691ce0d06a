// The gauge service. README.md describes its two routes.
import error
import json { Json }
import web
import ./records { Level, Observation }
import ./stations
import ./utc { Time }

// How many seconds a gauge's clock may be ahead of ours.
const max_clock_lead = 5 * 60

pub type Service { api: web.Client }

// The client doesn't retry, because each failed attempt has to be charged to a station's budget.
pub fn at(url: Url, timeout: Duration) -> Service {
  Service { api: web.Client { site: web.site(url), timeout } }
}

data Reply is Json { station: Text, observations: List<Reading> }
data Reading { time: Text, level_m: Level }

// Returns none if the station has never reported.
pub fn Service.latest(self, station: stations.Id) -> Observation? {
  observations = @api.get_json<Reply>("/stations/{station}/latest").observations_of(station)
  if observations.size > 1 {
    fail error.other("the reply has more than one latest reading")
  }

  observation = try observations.first()

  // Accepting it would make a gap of every time up to it, and hide the real readings until then.
  if observation.time > utc.now() + max_clock_lead {
    fail error.other("the latest reading is dated in the future, at {utc.format(observation.time)}")
  }

  observation
}

// Returns every observation that the service has from `first` to `last`, including both.
pub fn Service.history(self, station: stations.Id, first: Time, last: Time) -> List<Observation> {
  claim if succeeds {
    every observation in result { first <= observation.time <= last }
  }

  reply = @api.get_json<Reply>(
    "/stations/{station}/observations?from={utc.format(first)}&to={utc.format(last)}"
  )
  observations = reply.observations_of(station)
  if observations.any(observation => not (first <= observation.time <= last)) {
    fail error.other("the reply has an observation that wasn't asked for")
  }

  observations
}

fn Reply.observations_of(self, station: stations.Id) -> List<Observation> {
  if @station != station {
    fail error.other("the reply is for another station, {@station}")
  }

  @observations.map(reading => Observation {
    time: utc.parse(reading.time) else fail error.other("the reply has a bad time, {reading.time}"),
    level: reading.level_m,
  })
}
