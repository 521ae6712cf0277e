// Saved diaries for the scripts to open on. Their seed is 1.

// This is what joining Tancred's line on the first afternoon saves.
const entry = { followed: "fewest_heads", winner: "fewest_scrolls", waited: 50, best: 37 };

export function diaryOfLength(afternoons) {
  return JSON.stringify({ seed: 1, entries: Array(afternoons).fill(entry) });
}
