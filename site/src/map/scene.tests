import test_tabs { BrowserTab }
import ../helpers/page { color_of, on_whole_map, study_map, take_off }

with test_tabs

fn is_sunlit(tab: BrowserTab, east: F64, south: F64) -> Bool {
  color = color_of(tab, on_whole_map(east, south))
  color.r > color.b + 30
}

test "the sunlit circle is what she can glide to, carried downwind" {
  tab = take_off()
  study_map(tab)

  // From (11, 37), 600 ticks take the air to (15.4, 37.6), and her 15 km further.
  expect is_sunlit(tab, 29.4, 37.6) and not is_sunlit(tab, 31.4, 37.6)
  expect is_sunlit(tab, 15.4, 51.6) and not is_sunlit(tab, 15.4, 53.6)
  expect is_sunlit(tab, 15.4, 23.6) and not is_sunlit(tab, 15.4, 21.6)
}
