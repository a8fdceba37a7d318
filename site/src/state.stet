// Which year the page is showing, and what's picked out in it.
import ./drawing/bars { Tone, tone_of }
import ./drawing/rows { Order }
import ./rules/year { Year }
import ./sample { sample_source }

pub live shown: Year = Year.from_source(sample_source()) else panic("the sample has runs")

pub live tones: Map<Text, Tone> = Map.of(@shown.jobs, job => (job.name, tone_of(@shown, job.name)))

pub var order = Order.by_date

pub fn set_order(chosen: Order) { @order = chosen }

pub fn tone(job: Str) -> Tone { @tones.get(job) else :cool_1 }
