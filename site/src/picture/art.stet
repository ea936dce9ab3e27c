// The outline of each building. The middle of its foot is at the origin.
import ../rules/cast { Company }

// `walls` takes its master's color, `windows` are lit, and `lines` are inked. A ladder stands on
// the building at the height `roof`.
pub data Art { roof: F64, walls: Literal, windows: Literal, lines: Literal }

// Larger companies have larger buildings, though not in proportion.
pub fn bulk(company: Company) -> F64 { 0.82 + F64(company.works) / 130_000.0 }

pub fn roof_height(company: Company) -> F64 { art_of(company).roof * bulk(company) }

// No wall or chimney rises above this.
pub fn chimney_height(company: Company) -> F64 { 45.0 * bulk(company) }

pub fn art_of(company: Company) -> Art {
  match company {
    :ladders => Art {
      roof: 27.0,
      walls: "M-27 0V-24l13-9v9l13-9v9l13-9v-11h8v20h7V0Z",
      windows: "M-22-19h7v7h-7ZM-11-19h7v7h-7ZM0-19h7v7h-7Z",
      lines: "M11 0l4-21M18 0l4-21M12-5h7M13-10h7M14-15h7",
    }
    :bakery => Art {
      roof: 40.0,
      walls: "M-22 0V-22h-4l5-8h5c-5-16 37-16 32 0h5l5 8h-4V0Z",
      windows: "M-17-17h19v11h-19ZM7-17h10V0H7Z",
      lines: "M-22-22h44M-16-30h32M-8-34l3-4M-1-34l3-5M6-34l3-4M-12-22l1-8M0-22v-8M12-22l-1-8",
    }
    :laundry => Art {
      roof: 38.0,
      walls: "M-22 0V-35q0-3 3-3h29v-7h7v7h2q3 0 3 3V0Z",
      windows: "M-11-15a11 11 0 1 0 22 0a11 11 0 1 0-22 0ZM20-48a3 3 0 1 0 6 0a3 3 0 1 0-6 0Z",
      lines: "M-22-30h44M-10-13q5-5 10 0t10 0M-16-34h2M-10-34h2",
    }
    :hatters => Art {
      roof: 44.0,
      walls: "M-20 0V-19h-5q-4-2-3-6q6 2 13 1l-3-20h36l-3 20q7 1 13-1q1 4-3 6h-5V0Z",
      windows: "M-15.3-25h30.6l.8-5h-32.2ZM-15-14h8v8h-8ZM7-14h8v8H7ZM-4-14h8V0h-8Z",
      lines: "M-20-19h40",
    }
    :pickles => Art {
      roof: 44.0,
      walls: "M-17 0q-5 0-5-5V-27q0-6 7-8v-2h-2v-7h34v7h-2v2q7 2 7 8V-5q0 5-5 5Z",
      windows: "M-15-27h30v18h-30Z",
      lines: "M-15-37h30M-9-15q-2-5 3-5q6 1 11-3q5-2 5 2q-2 8-15 8ZM-9-44v7M0-44v7M9-44v7",
    }
    :foundry => Art {
      roof: 33.0,
      walls: "M-28 0V-20h2l2-25h7l2 22L2-34L28-20V0Z",
      windows: "M-6 0v-11a9 9 0 0 1 18 0V0ZM-22-14h8v7h-8ZM17-14h6v7h-6Z",
      lines: "M-24.5-39h8M3-2q-7-3 0-12q7 9 0 12",
    }
    :cinema => Art {
      roof: 43.0,
      walls: "M-26 0V-28h9v-7h9v-8H8v8h9v7h9V0Z",
      windows: "M-22-23h44v9h-44ZM-9-10h18V0H-9Z",
      lines: "M0-10V0M-4-39v12M0-40v13M4-39v12M-17-18.5h7M-6-18.5h12M10-18.5h7",
    }
    :dairy => Art {
      roof: 36.0,
      walls: "M-28 0V-20l6-12l14-7l14 7l6 12h2v-15a7 7 0 0 1 14 0V0Z",
      windows: "M-17-17H1V0h-18ZM-11-30h6v7h-6Z",
      lines: "M-17-17L1 0M1-17L-17 0M14-20V0M14-33h14M14-22h14M14-11h14",
    }
    :brewery => Art {
      roof: 43.0,
      walls: "M-22 0V-33H14v5h7q7 0 7 7v7q0 7-7 7h-7V0ZM14-23v11h6q3 0 3-3v-5q0-3-3-3Z",
      windows: "M-22-31q-6-8 3-10q4-7 11-3q7-4 11 1q12-2 12 7q0 6-7 5q-4 6-9 0Z",
      lines: "M-14-24V-6M-4-22V-6M6-22V-6",
    }
    :hotel => Art {
      roof: 43.0,
      walls: "M-26 0V-27l4-7h13q0-10 9-10t9 10h13l4 7V0Z",
      windows: "M-21-23h5v6h-5ZM-12-23h5v6h-5ZM-2.5-23h5v6h-5ZM7-23h5v6H7ZM16-23h5v6h-5ZM-21-12h5v6h-5ZM16-12h5v6h-5ZM-6 0v-7a6 6 0 0 1 12 0V0Z",
      lines: "M-26-27h52M-9-34H9M0-7V0",
    }
    :tramway => Art {
      roof: 34.0,
      walls: "M-28-5V-25q0-4 4-4h7v-5h34v5h7q4 0 4 4V-5h-8a5 5 0 0 1-10 0h-20a5 5 0 0 1-10 0Z",
      windows: "M-23-24h9v9h-9ZM-10.5-24h9v9h-9ZM1.5-24h9v9h-9ZM14-24h9v9h-9Z",
      lines: "M-28-11h56M-17-29h34M-20-5h10M10-5h10M8-34l13-9h5",
    }
    :power => Art {
      roof: 30.0,
      walls: "M-28 0V-24h2l1-20h7l1 20h4v-6h26v6h4l1-20h7l1 20h2V0Z",
      windows: "M3-26L-7-12h6l-2 9L7-17H1ZM-23-18h5v12h-5ZM18-18h5v12h-5Z",
      lines: "M-25-39h7M18-39h7M-13-24V0M13-24V0",
    }
  }
}
