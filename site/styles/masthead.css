/* The title, the afternoon's number and the tabs. */
.masthead {
  display: flex;
  flex-wrap: wrap;
  align-items: center;
  justify-content: space-between;
  gap: 0.25rem 1.5rem;
  padding: 0.6rem 0;
  border-bottom: 1px solid #ffffff22;
}

.masthead h1 { margin: 0; color: var(--gold); font-size: clamp(1.2rem, 3vw, 1.6rem); }
