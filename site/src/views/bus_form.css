.pair { display: grid; grid-template-columns: repeat(2, minmax(0, 1fr)); gap: 0.75rem }

.sockets {
  display: grid;
  grid-template:
    ". rear-left front-left ." auto
    "tail bus bus nose" 3rem
    ". rear-right front-right ." auto / auto 1fr 1fr auto;
  align-items: center;
  gap: 0.35rem 0.5rem;
  width: 100%;
  white-space: nowrap;
}
.outline {
  grid-area: bus;
  align-self: stretch;
  align-content: center;
  padding-right: 0.6rem;
  border: 3px solid #dfe7f3;
  border-right-width: 12px;
  border-radius: 6px 12px 12px 6px;
  color: var(--muted-foreground);
  text-align: right;
}
.at-nose { grid-area: nose }
.at-tail { grid-area: tail }
.at-front_left { grid-area: front-left; justify-self: end }
.at-front_right { grid-area: front-right; justify-self: end }
.at-rear_left { grid-area: rear-left }
.at-rear_right { grid-area: rear-right }
