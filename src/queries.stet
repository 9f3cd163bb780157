// What planners ask.
import ./credit { HalfLife }
import ./events { EntryId }
import ./journeys { Window }

pub data Query { question: Question, options: Options }

pub type Question = explain(EntryId)

pub data Options { window: Window = 24h * 30, half_life: HalfLife = 24h * 7 }
