.standing {
  --tone: var(--brass);
  padding: 8px 14px;
  border: 1px solid var(--tone);
  border-radius: 12px;
  background: var(--card);
  font-size: 13px;
}

.won { --tone: var(--generous) }
.lost { --tone: var(--stingy) }
p b { color: var(--tone); font: 700 1.1rem var(--font-heading) }
ol { margin: 4px 0 0; padding-left: 1.3em }
li { margin: 0 }
