// Plans that the command's tests share, and their forecasts.

// A day costs 6 + 2.4 mAh and a transmission 2 mAh, before the cold.
pub const small_plan = """
  start     2027-01-30
  battery   0.6 Ah
  reserve   10%   # of the battery
  draw      250 uA
  position  32 mA for 45 s
  transmit  360 mA for 20 s after 8 positions
  release   1 A for 3.6 s
  cold      Dec to Feb 12.5%
  schedule  usual every 4 h
  schedule  study every 2 h from 2027-03-01 to 2027-03-02
  """

// Worked out by hand. March 1 and 2 cost 6 + 4.8 mAh each, and the 20th would end with 60.2 mAh,
// which is over the reserve until the drop-off is paid for.
pub const small_forecast = """
  Battery: 600.0 mAh on 2027-01-30, with a reserve of 60.0 mAh
  Schedules counted: usual, study

  Month      Cold  Positions  Transmissions  Used mAh  Left mAh  Over reserve mAh
  2027-01  +12.5%         12              1      21.2     578.8             518.8
  2027-02  +12.5%        168             21     311.9     267.0             207.0
  2027-03       -        126             16     196.4      70.6              10.6

  Days: 49
  Positions: 306, with 2 not yet sent at release
  Transmissions: 38
  Dropping off: uses 1.0 mAh, and leaves 69.6 mAh

  Latest safe release date: 2027-03-19

  """

pub const varmland_plan: Str = embed "../../examples/varmland.plan"

pub const varmland_forecast = """
  Battery: 13000.0 mAh on 2027-02-10, with a reserve of 1950.0 mAh
  Schedules counted: usual, winter, denning

  Month      Cold  Positions  Transmissions  Used mAh  Left mAh  Over reserve mAh
  2027-02    +25%        366             52     785.8   12214.2           10264.2
  2027-03  +12.5%        744            106    1356.6   10857.6            8907.6
  2027-04       -        450             64     836.9   10020.7            8070.7
  2027-05       -        186             27     526.6    9494.1            7544.1
  2027-06       -       1440            206    2049.2    7445.0            5495.0
  2027-07       -        186             26     522.8    6922.3            4972.3
  2027-08       -        186             27     526.6    6395.7            4445.7
  2027-09       -        180             26     509.2    5886.6            3936.6
  2027-10       -        186             26     522.8    5363.9            3413.9
  2027-11    +10%        180             26     560.1    4803.9            2853.9
  2027-12    +25%        186             26     653.4    4150.5            2200.5
  2028-01    +25%        186             27     658.3    3492.2            1542.2
  2028-02    +25%        444             63    1024.3    2468.0             518.0
  2028-03  +12.5%        264             38     483.1    1984.9              34.9

  Days: 396
  Positions: 5184, with 4 not yet sent at release
  Transmissions: 740
  Dropping off: uses 0.5 mAh, and leaves 1984.5 mAh

  Latest safe release date: 2028-03-11
  Note: schedule winter is cut short, as it would run to 2028-04-15

  """

// That forecast as far as this month's row, for plans that only differ from then on.
pub fn varmland_before(month: Str) -> Text { Text(varmland_forecast.cut_text(month).0) }

// A day costs 18 mAh, so the battery lasts to 2027-03-31.
pub const short_lived_plan = """
  start 2027-02-10
  battery 1 Ah
  reserve 10%
  draw 12 mAh a day
  position 0.5 mAh
  transmit 3 mAh after 6 positions
  schedule usual every 4 h

  """

// A day costs 11 mAh, so the battery lasts for 163 days. The schedule is on line 7.
pub fn half_year_plan(start: Str) -> Text {
  """
    start {start}
    battery 2 Ah
    reserve 10%
    draw 5 mAh a day
    position 0.5 mAh
    transmit 3 mAh after 6 positions
    schedule usual every 4 h

    """
}
