import json

fn difference_of(own: Str, other: Str) -> Text {
  json.encode(difference(json.decode<Readings>(own), json.decode<Readings>(other)))
}

expect difference_of(`{"cd":0.3}`, `{"cd":0.1}`) == `{"cd":0.200000}`
expect difference_of(`{"cd":1,"lift":2}`, `{"yaw":3,"lift":5}`) == `{"lift":-3.000000}`
expect difference_of(`{"cd":1}`, `{"lift":5}`) == `{}`
expect difference_of(`{"n":-1e9}`, `{"n":1e9}`) == `{"n":-2000000000.000000}`
