@import "stet/look";
@import "./styles/herald.css";
@import "./styles/hall.css";
@import "./styles/scene.css";
@import "./styles/tape.css";
@import "./styles/report.css";
@import "./styles/narrow.css";

@palette { color: #f2b52e; gray: warm }

:root {
  --font-heading: "Iowan Old Style", "Palatino Linotype", Palatino, Georgia, serif;
  --night: #22152b;
  --gold: #f2b52e;
  --cream: #fbf3df;
  --wall: #eedfbf;
  --ink: #33211a;
  --faded-ink: #6d5844;
  --greeting: #1f7f8c;
  --reading: #e59a2b;
  --win: #26703f;
  --loss: #b03a2a;
}

html, body { background: var(--night); }

.palace {
  max-width: 84rem;
  margin: 0 auto;
  padding: 0 clamp(0.5rem, 2vw, 1.5rem) 1rem;
  background: none;
  color: var(--cream);
}

.masthead {
  display: flex;
  flex-wrap: wrap;
  align-items: center;
  justify-content: space-between;
  gap: 0.25rem 1.5rem;
  padding: 0.6rem 0;
  border-bottom: 1px solid #ffffff22;
}

.masthead h1 { margin: 0; color: var(--gold); font-size: clamp(1.2rem, 3vw, 1.6rem); }
