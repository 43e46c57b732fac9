.why { display: grid; grid-template-columns: repeat(2, minmax(0, 1fr)); gap: 32px 28px }
.overall { grid-column: 1 / -1; display: grid; grid-template-columns: subgrid; row-gap: 24px }
.words { display: grid; gap: 10px; align-content: start }
h2 ~ p { max-width: 35rem; font-size: 16px; line-height: 1.55 }
.diagnosis { padding-left: 12px; border-left: 3px solid var(--brass) }
.diet p { display: flex; justify-content: space-between; margin-bottom: 3px }
.moods { display: flex; border-radius: 6px; overflow: hidden }

.moods > span {
  height: 22px;
  background: var(--mood);
  color: var(--night);
  font-size: 12px;
  font-weight: 700;
  line-height: 22px;
  text-align: center;
}

.legend { display: flex; flex-wrap: wrap; gap: 4px 16px; font-size: 13px }
.legend span::before { content: "● "; color: var(--mood) }

@media (max-width: 960px) {
  .why { grid-template-columns: minmax(0, 1fr) }
}
