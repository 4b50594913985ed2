// A server's state with a drawn form, beside the model of that form, for the generated tests that
// work on just the record h1.
import ./record { Record }
import ./reply { Report }
import ./revision { Edition, Name, Step }
import ./sheet { Sheet }
import ./stamp { Stamp }
import ./state { State }
import ./surveys { Decision, Survey }

pub data Site { survey: Survey, state: State }

// It has four editions, each drawn in this way, and no record yet.
pub fn Site.new(draw: fn(edit Survey) -> List<Step>) -> Site {
  var survey = Survey {}, server = state.empty()
  for _ in 0..4 {
    steps = draw(edit survey)
    server.publish(state.office(), survey.newest, steps)
  }

  Site { survey, state: server }
}

// It's blank until someone begins it.
pub fn Site.record(self) -> Record {
  @state.saved(@state.latest_version("h1") else return Record {}).record
}

// The base that a tablet would get if it fetched the record now.
pub fn Site.stamp(self, edition: Edition) -> Stamp? {
  @state.stamp(try @state.latest_version("h1"), edition)
}

pub fn Site.send(edit self, device: Str, base: Stamp?, number: Int?, sheet: Sheet) {
  state.send(edit @state, device, base, number, sheet)
}

// Settles from a fresh listing, and returns the name that it used.
pub fn Site.settle(edit self, decision: Decision) -> (Name, Report) {
  name: Name = "s{@state.last_version}"
  as_of = @state.stamp(@state.last_version, @survey.newest)
  report = state.settle(edit @state, @survey.request(decision, name, as_of))
  (name, report)
}

pub fn Site.unsettle(edit self, name: Name) -> Report { state.unsettle(edit @state, name) }
