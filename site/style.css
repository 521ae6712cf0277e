@import "stet/look";
@import "./styles/masthead.css";
@import "./styles/herald.css";
@import "./styles/hall.css";
@import "./styles/scene.css";
@import "./styles/tape.css";
@import "./styles/report.css";
@import "./styles/narrow.css";

@palette { color: #f2b52e; gray: warm }

:root {
  --font-heading: "Iowan Old Style", "Palatino Linotype", Palatino, Georgia, serif;
  --night: #22152b;
  --gold: #f2b52e;
  --cream: #fbf3df;
  --wall: #eedfbf;
  --ink: #33211a;
  --faded-ink: #6d5844;
  --greeting: #1f7f8c;
  --reading: #e59a2b;
  --win: #26703f;
  --loss: #b03a2a;
}

html, body { background: var(--night); }

.palace {
  max-width: 84rem;
  margin: 0 auto;
  padding: 0 clamp(0.5rem, 2vw, 1.5rem) 1rem;
  background: none;
  color: var(--cream);
}
