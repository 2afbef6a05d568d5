.roster { width: min(30rem, 100vw); max-width: 100vw; padding: 16px; background: var(--paper); color: #2b2922; }
header { display: flex; align-items: center; justify-content: space-between; margin: 0; }
h2 { margin: 0; font-size: 1.0625rem; color: var(--carbon); }
ul { margin: 8px 0 16px; padding: 0; list-style: none; outline: none; }

li {
  display: flex;
  align-items: center;
  gap: 8px;
  margin: 0;
  padding: 10px 0;
  border-bottom: 1px solid #d8d0ba;
  font: 0.875rem/1.3 var(--typed);
}

li button { flex: none; }
.place { flex: none; width: 1.75em; border: 1px solid transparent; border-radius: 50%; line-height: 1.6; text-align: center; }
.current .place { border-color: var(--carbon); background: var(--carbon); color: var(--paper); }
.who { display: grid; flex: 1; min-width: 0; overflow-wrap: anywhere; }
.who span { color: #5f5949; }

/* On a phone the buttons go under the name. */
@media (max-width: 440px) {
  li { flex-wrap: wrap; justify-content: end; }
  .who { flex-basis: calc(100% - 3em); }
}
