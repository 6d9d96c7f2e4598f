// Which channels a roof's file may give.
import server/scenarios { CommandResult }
import ../main { refusal, run_on }
import ../samples { radio, roof_at }
import ./valleys { ajuntament, linked_on, the_bands }

test "a channel's number isn't taken for a frequency" with scenarios {
  expect run_on(linked_on("100")).stdout.contains("Bar/wifi at")

  message =
    "100 MHz is too low for a center, so leave out MHz if it's a channel's number. " + the_bands
  expect run_on(linked_on("100 MHz"))
    == refusal("linkcheck: valley/0.roof:9: {message}\nlinkcheck: valley/1.roof:9: {message}\n")
}

test "a center with a slipped digit is pointed out, at both ends or at one" with scenarios {
  too_low = "518 MHz isn't in any of the network's bands. {the_bands}"
  expect run_on(linked_on("518 MHz"))
    == refusal("linkcheck: valley/0.roof:9: {too_low}\nlinkcheck: valley/1.roof:9: {too_low}\n")

  too_high = "51800 MHz isn't in any of the network's bands. {the_bands}"
  expect run_on([linked_on("5180 MHz")[0], linked_on("51800 MHz")[1]])
    == refusal("linkcheck: valley/1.roof:9: {too_high}\n")
}

test "a center can be on the edge of a band" with scenarios {
  hotspots = [2400, 2500, 4900, 7125, 24_000, 24_250, 57_000, 71_000].map(
    center => radio("prova {center}", 0, "{center} MHz", beam: 360)
  )
  stdout = "1 roof, 8 radios, 0 links: 0 good, 0 broken, 0 with interference.\n"
    + "Every home has a working route to the internet.\n"
  expect run_on([ajuntament + hotspots.join("")]) == CommandResult { stdout }
}

test "a width in kHz doesn't get another band blamed" with scenarios {
  message = "a channel that's 20000 MHz wide would reach below 0 MHz"
  expect run_on(linked_on("2412 MHz\nwidth: 20000"))
    == refusal("linkcheck: valley/0.roof:10: {message}\nlinkcheck: valley/1.roof:10: {message}\n")
}

test "a channel can reach down to 0 MHz, and no further" with scenarios {
  files = [
    roof_at("Vila", 42.0, 2.0, homes: 0, gateway: "yes")
      + radio("prova", 0, "2412 MHz", beam: 360)
      + "width: 4824\n",
    roof_at("Mas", 42.01, 2.0, homes: 2)
      + radio("wifi", 0, "2412 MHz", beam: 360)
      + "width: 4825\n",
  ]
  expect run_on(files, "--plan 100") == refusal(
    "linkcheck: valley/1.roof:10: a channel that's 4825 MHz wide would reach below 0 MHz\n"
  )
}
