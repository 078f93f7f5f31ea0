// The colors of each day.
import ../rules/days { Day }

// The sun's place is a share of the sky's width and height.
pub data Light {
  zenith: Literal,
  skyline: Literal,
  sun: Literal,
  sun_across: F64,
  sun_down: F64,
  cloud: Literal,
  cloud_count: Int,
  far_hills: Literal,
  near_hills: Literal,
  trees: Literal,
  far_grass: Literal,
  near_grass: Literal,
}

pub fn of(day: Day) -> Light {
  match day {
    :first_light => Light {
      zenith: "#5f8fc4",
      skyline: "#ffdfbc",
      sun: "#fff3d2",
      sun_across: 0.74,
      sun_down: 0.66,
      cloud: "#fff0e4",
      cloud_count: 6,
      far_hills: "#b4b3c6",
      near_hills: "#8ea8a4",
      trees: "#4f7a62",
      far_grass: "#b3c47a",
      near_grass: "#4d8443",
    }
    :sea_breeze => Light {
      zenith: "#2f83c9",
      skyline: "#cfeef2",
      sun: "#ffffff",
      sun_across: 0.42,
      sun_down: 0.2,
      cloud: "#ffffff",
      cloud_count: 9,
      far_hills: "#8fbfd4",
      near_hills: "#72ab9f",
      trees: "#3a7558",
      far_grass: "#9bc673",
      near_grass: "#3c8847",
    }
    :still_noon => Light {
      zenith: "#2b6fc4",
      skyline: "#d5e9ee",
      sun: "#fffbe0",
      sun_across: 0.52,
      sun_down: 0.08,
      cloud: "#ffffff",
      cloud_count: 2,
      far_hills: "#a9c1cc",
      near_hills: "#9db38a",
      trees: "#55783f",
      far_grass: "#cfc873",
      near_grass: "#76913a",
    }
    :rain_coming => Light {
      zenith: "#414f63",
      skyline: "#c5cdc6",
      sun: "#dfe3d8",
      sun_across: 0.2,
      sun_down: 0.7,
      cloud: "#737f8f",
      cloud_count: 18,
      far_hills: "#8b9aa1",
      near_hills: "#67837c",
      trees: "#345647",
      far_grass: "#86a66c",
      near_grass: "#336a43",
    }
    :golden_hour => Light {
      zenith: "#6f7fb0",
      skyline: "#ffcb7a",
      sun: "#fff0b8",
      sun_across: 0.24,
      sun_down: 0.68,
      cloud: "#ffd9ac",
      cloud_count: 7,
      far_hills: "#d0a183",
      near_hills: "#a18f62",
      trees: "#5f6238",
      far_grass: "#d2b457",
      near_grass: "#667a2f",
    }
    :last_light => Light {
      zenith: "#232a5c",
      skyline: "#f28f6b",
      sun: "#ffc58a",
      sun_across: 0.6,
      sun_down: 0.84,
      cloud: "#c7779a",
      cloud_count: 8,
      far_hills: "#7d5c82",
      near_hills: "#4f4c70",
      trees: "#273a48",
      far_grass: "#64795e",
      near_grass: "#27503f",
    }
  }
}
