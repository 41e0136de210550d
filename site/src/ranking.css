.dock small { display: block }
.rehearsed { font-size: 1.15rem }

@media (width < 48rem) {
  .dock { display: grid; grid-template-columns: 1fr auto; gap: 0.25rem }
  .dock > div { grid-column: 1 / -1 }
  .dock .end { margin: 0 }
  .dock .status { white-space: normal }
}
