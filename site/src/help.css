p { color: inherit }
h3 { margin: 1.25rem 0 0.5rem; font: 500 1.25rem var(--font-heading) }
strong { color: var(--gold) }
ul { display: grid; gap: 0.4rem; padding: 0; list-style: none }

figure { margin: 1rem 0 }
figcaption { text-align: center }
.slice { display: flex; gap: 2px; align-items: end }

.slice span {
  flex: 1;
  align-content: end;
  border-radius: 0.4rem 0.4rem 0 0;
  background: repeating-linear-gradient(92deg, #e8c674 0 3px, #d9b05a 3px 5px);
  color: var(--night);
  font-size: 0.85rem;
  font-weight: 700;
  line-height: 26px;
  text-align: center;
}

.slice .edge { background: repeating-linear-gradient(92deg, #a9c474 0 3px, #93b262 3px 5px) }
.slice .dry { background: #b69a72 }
