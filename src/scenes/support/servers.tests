// Starts the servers. A scene begins with one of the `with_` functions.
import server/scenarios { host, wait }
import /src/main { run_main }
import /src/terms { Vendor }
import ./asking { book_lee }
import ./links

pub const vendor_addresses = "--venue venue:9000 --caterer caterer:9000 --band band:9000"

// No server is running.
pub fn with_empty_machine(scene: fn()) { run_main([], autostart: false, scene) }

// The band is alone, on the scene's main machine.
pub fn with_band(scene: fn()) {
  run_main(["vendor", "band", "--listen", "127.0.0.1:8090", "--data", "data"], scene)
}

// The coordinator is on the scene's main machine. No vendor is running.
pub fn with_coordinator(addresses: Str = vendor_addresses, scene: fn()) {
  command = "coordinator --listen 0.0.0.0:8090 --data data {addresses}"
  run_main(command.words().list(), () => {
    for vendor in Vendor.all { _ = host(vendor.name) }
    scene()
  })
}

// Each vendor has a machine of its own.
pub fn with_empty_calendars(addresses: Str = vendor_addresses, scene: fn()) {
  with_coordinator(addresses, () => {
    for vendor in Vendor.all {
      host(vendor.name).start_service("vendor {vendor.name} --listen 0.0.0.0:9000 --data data")
    }

    scene()
  })
}

// The same, with Lee booked on 12 June.
pub fn with_everyone(scene: fn()) {
  with_empty_calendars(() => {
    book_lee()
    scene()
  })
}

// The calendars are empty, and `Links` decides what becomes of the coordinator's messages.
pub fn with_links(scene: fn()) {
  with_empty_calendars(links.addresses, () => {
    _ = host("relay")
    links.relay_during(scene)
  })
}

// The second planner's coordinator is on the machine `second`, and has its own venue and caterer.
pub const second_coordinator = "coordinator --listen 0.0.0.0:9000 --data data"
  + " --venue second-venue:9000 --caterer second-caterer:9000 --band band:9000"

pub fn start_second_planner() {
  for vendor in ["venue", "caterer"] {
    host("second-{vendor}").start_service("vendor {vendor} --listen 0.0.0.0:9000 --data data")
  }

  host("second").start_service(second_coordinator)
}

// Kills the band, and starts it on this folder. Its own is `data`.
pub fn start_band_on(folder: Str) {
  host("band").kill()
  _ = host("band").start_command("vendor band --listen 0.0.0.0:9000 --data {folder}")
  wait(1s)
}
