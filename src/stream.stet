// The water at one intake. The reserve comes first, then the drinking water, and then the turbine.
import ./units { Flow, LitresPerSecond, Share }

// The intake's share of the gauged flow, what has to stay in the stream, and what the hut asks of
// it for drinking.
pub data Stream { share: Share, reserve: Flow, drinking: Flow }

// The flow that reaches the intake, rounded down.
pub fn Stream.flow(self, gauged: Flow) -> LitresPerSecond {
  claim result.units * 10_000 <= gauged.units * @share.units < (result.units + 1) * 10_000

  LitresPerSecond.units(gauged.units * @share.units / 10_000)
}

// What the hut draws from this flow at the intake. The reserve comes first, so on a dry day that's
// less than it asks for.
pub fn Stream.drawn_for_drinking(self, flow: LitresPerSecond) -> LitresPerSecond {
  if flow <= @reserve { 0 } else { min(@drinking, flow - @reserve) }
}

// The least flow at the intake at which the turbine can draw this much.
pub fn Stream.needed_for(self, draw: Flow) -> LitresPerSecond {
  claim result.units - draw.units == @reserve.units + @drinking.units

  draw + @reserve + @drinking
}
