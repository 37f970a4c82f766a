import test_tabs { css, open_tab }

with test_tabs

test "the page fits a phone and a tablet, and its sliders stay put as the readout changes" {
  tab = open_tab("/?tune=8.400-9.400")
  tab.resize(each(340, 390, 800), 1400)
  top = tab.bounding_box("Lips open").y
  for (slider, amount) in [("Tongue forward", "885"), ("Tongue up", "0"), ("Lips open", "0")] {
    tab.type(slider, amount)
    expect not tab.overflows_horizontally(css("html"))
    expect tab.bounding_box("Lips open").y == top
  }
}

test "the page survives random use" {
  set_time_limit(180s)
  tab = open_tab("/")
  tab.set_frame_rate(10)
  tab.run_random_steps(80)
}
