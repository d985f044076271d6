fn speeds(text: Str) -> (Int, Int, Int)? {
  pace = try parse_pace(text)
  (pace.downstream, pace.upstream, pace.carrying)
}

test speeds {
  "6/2.5/1"                  => (60, 25, 10)
  "0.1/30/30.0"              => (1, 300, 300)
  "06 / 2.5 / 1"             => (60, 25, 10)
  "6/0/1"                    => none
  "6/2.5/30.1"               => none
  "6/2.55/1"                 => none
  "6/2.50/1"                 => none
  "6/2.5"                    => none
  "6/2.5/1/1"                => none
  "6//1"                     => none
  "6./2.5/1"                 => none
  ".5/2.5/1"                 => none
  "+6/2.5/1"                 => none
  "6/-2.5/1"                 => none
  "1e1/2.5/1"                => none
  "922337203685477581/2.5/1" => none
  ""                         => none
}

test parse_limit {
  "25 km"                    => :length(25_000)
  "390m"                     => :length(390)
  "6h"                       => :time(360)
  "6.5h"                     => :time(390)
  "6.05 h"                   => :time(363)
  "6.500000000000000000000h" => :time(390)
  "390min"                   => :time(390)
  "6h30min"                  => :time(390)
  "6  h 05 min"              => :time(365)
  "0h1min"                   => :time(1)
  "24h0min"                  => :time(1440)
  "1440 min"                 => :time(1440)
  "0h"                       => none
  "0min"                     => none
  "24h1min"                  => none
  "24.05h"                   => none
  "1441min"                  => none
  "6.01h"                    => none
  "6.501h"                   => none
  "6.é0h"                    => none
  "6.5é"                     => none
  "6.5éh"                    => none
  "6.h"                      => none
  "1.5min"                   => none
  "6h60min"                  => none
  "6.5h10min"                => none
  "6h30"                     => none
  "6h30m"                    => none
  "6h-5min"                  => none
  "h30min"                   => none
  "30min6h"                  => none
  "6 hours"                  => none
  "307445734561825861h"      => none
  "6"                        => none
  ""                         => none
}

test "every time can be written in each of its forms" {
  for minutes in 1..=1440 {
    expect parse_limit("{minutes}min") == :time(minutes)
    expect parse_limit("{minutes / 60} h {minutes % 60} min") == :time(minutes)
  }

  for thousandths in 1..=24_000 {
    expect parse_limit("{thousandths / 1000}.{(thousandths % 1000).zero_pad(3)}h")
      == if thousandths * 60 % 1000 == 0 { :time(thousandths * 60 / 1000) } else { none }
  }
}

test "what's covered in an hour takes 60 minutes, and a meter more is rounded up" (pace: Pace) {
  for (way, speed) in [
    (Way.downstream, pace.downstream),
    (Way.upstream, pace.upstream),
    (Way.carrying, pace.carrying),
  ] {
    expect pace.time(way, 100 * speed) == 60 * pace.ticks_per_minute()
    expect pace.minutes(pace.time(way, 100 * speed)) == 60
    expect pace.minutes(pace.time(way, 100 * speed + 1)) == 60 + 3.ceil_div(5 * speed)
  }
}
