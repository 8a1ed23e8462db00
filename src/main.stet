// shelter --listen HOST:PORT --coast FILE --places FILE --forecast FILE
//
// Tells a diver which sites will be calm, or when and where to launch. Each request is one
// datagram, and so is its reply. Nothing is remembered about a caller, so one who hears nothing
// asks again.

import cli
import cores
import io
import json
import net
import serving
import settings
import tasks
import ./chart { Chart }
import ./coast
import ./forecast { Forecast }
import ./reply

const max_datagram_size = 512
const forecast_check_interval = 5s

// Only `answer` sends anything, so its claims cover every datagram that leaves.
claim never uses Udp except [net.listen_udp, Udp.receive, answer]

data Options is cli.Cli {
  listen: net.Address,  // where requests arrive
  coast: cli.File,      // the land, as GeoJSON polygons
  places: cli.File,     // the ramps, sites and routes
  forecast: cli.File,   // the wind and swell for each hour
}

data Datagram { sender: net.Peer, bytes: List<u8> }

// An update is swapped in whole, so no reply sees only some of its hours.
shared port Latest = LatestForecast { get, set }
type LatestForecast { forecast: Frozen<Forecast> }

fn LatestForecast.get(self) -> Frozen<Forecast> { @forecast }
fn LatestForecast.set(edit self, take newer: Frozen<Forecast>) { @forecast = newer }

// This can take minutes, so it leaves the core free to follow the forecast.
fn load_chart(options: Options) -> Frozen<Chart> {
  (land, places) = cores.without_blocking(() => {
    (io.read(options.coast.path()), io.read(options.places.path()))
  })

  cores.compute(() => Frozen.of(measure_chart(land, places)))
    else panic("nothing cancels the start")
}

fn measure_chart(coast_file: [u8], places_file: [u8]) -> Chart {
  land = coast.parse(coast_file) catch json.Error(e) { fail settings.invalid("--coast", "{e}") }
  chart.parse(places_file, land) catch json.Error(e) { fail settings.invalid("--places", "{e}") }
}

fn load_forecast(path: Path) -> forecast.File {
  forecast.parse(io.read(path)) catch json.Error(e) { fail settings.invalid("--forecast", "{e}") }
}

// A file that can't be read is logged, and changes nothing.
fn follow_forecast(path: Path) {
  settings.on_reload(
    [path],
    forecast_check_interval,
    _ => load_forecast(path),
    file => update(file),
  )
}

// Takes in a file that has arrived since `follow_forecast` last looked. Loading one twice changes
// nothing.
fn catch_up(path: Path) {
  claim after load_forecast(_) returned file { update(file) called }

  update(load_forecast(path)) catch e { Log.line("{e}") }
}

fn update(file: forecast.File) {
  // What's held from now on is what was held before, updated by this file at the server's clock.
  claim before Latest.set(held) {
    last Latest.get returned latest
      and last Clock.now returned now
      and last Forecast.updated_by(used_latest, used_file, used_now) returned made
      and identical(used_latest, latest)
      and identical(used_file, file)
      and used_now == now
      and identical(held, made)
  }

  (latest, now) = (Latest.get(), Clock.now())
  Latest.set(Frozen.of(latest.updated_by(file, now)))

  count = latest.count_passed_over(file, now)
  if count == 1 {
    Log.line("--forecast: 1 hour was passed over, for a newer one")
  }

  if count > 1 {
    Log.line("--forecast: {count} hours were passed over, for newer ones")
  }
}

fn next_datagram(socket: net.Socket) -> tasks.Next<Datagram> {
  var bytes = List<u8>()

  // A longer datagram is dropped.
  match Udp.receive(socket, edit bytes, max_datagram_size) {
    :ok(_, sender) => :ok(Datagram { sender, bytes })
    :refused | :timed_out => :not_yet
    :closed | :canceled | :malformed => :done
  }
}

fn answer(socket: net.Socket, datagram: Datagram, places: Chart) {
  // What's sent is the reply to this datagram under the latest forecast and the server's clock, and
  // goes to its sender.
  claim before Udp.reply(_, to, sent) {
    identical(to, datagram.sender)
      and last Latest.get returned latest
      and last Clock.now returned now
      and last reply.reply_to(asked, used_chart, used_forecast, used_now) returned some(made)
      and asked == datagram.bytes
      and identical(used_chart, places)
      and identical(used_forecast, latest)
      and used_now == now
      and sent == made
  }

  claim Udp.reply.calls.size <= 1
  claim never uses Udp except [Udp.reply]

  bytes = reply.reply_to(datagram.bytes, places, Latest.get(), Clock.now()) else return
  _ = Udp.reply(socket, datagram.sender, bytes)  // To the diver, a failure is one more lost reply.
}

// Returns true if it was canceled, and false if the socket failed.
fn serve(socket: net.Socket, places: Chart) -> Bool {
  tasks.workers<Datagram>(
    limits: tasks.request_limits,
    () => next_datagram(socket),
    datagram => answer(socket, datagram, places),
  )
  tasks.is_canceled()
}

fn start_and_serve(options: Options) -> u8 {
  // The first divers mustn't get a forecast from before the coast was measured.
  claim before net.listen_udp(_, _) {
    load_chart returned _ and after load_chart(_) returned _ { load_forecast called }
  }

  places = load_chart(options)
  _serving = serving.begin()
  catch_up(options.forecast.path())

  socket = net.listen_udp(options.listen.host, options.listen.port)
  Console.line("listening on {options.listen}")
  was_told_to_stop =
    tasks.cancel_when(() => serve(socket, places), () => { _ = Signal.wait_for_term() })
  if was_told_to_stop { 0 } else { io.report(1, "shelter: the socket failed") }
}

// The exit code is 2 for a bad option or a file with a mistake in it, and 1 for any other failure.
fn main() -> u8 {
  // Measuring a coast can take minutes, and an amendment may take the first file's place meanwhile.
  claim before load_chart(_) { load_forecast returned _ }

  options = cli.read<Options>("shelter")
  forecast_path = options.forecast.path()
  with Latest = LatestForecast { forecast: Frozen.of(Forecast(load_forecast(forecast_path))) } {
    tasks.cancel_when(() => start_and_serve(options), () => follow_forecast(forecast_path))
  }
}
