.lane { position: relative; height: 100%; }
.lane > * { position: absolute; top: 50%; translate: 0 -50%; }

.level { right: calc(100% + 3px); color: var(--muted-foreground); font-size: 11px; }

.bar { background: var(--hatch); border-radius: 3px; overflow: hidden; }
.bar.molds { height: 16px; background: var(--hatch), var(--card); box-shadow: inset 0 0 0 1px var(--kind); }
.bar.props { height: 5px; }
.bar.undated { mask-image: linear-gradient(to right, black 60%, transparent); }
.past { display: block; height: 100%; background: var(--kind); }

.usual { height: 24px; border: 1px dashed var(--cold); border-radius: 5px; }

.plan { width: 7px; height: 7px; margin-left: -3.5px; rotate: 45deg; background: var(--foreground); outline: 1.5px solid var(--card); }

.route {
  translate: none;
  height: calc(var(--floors-below) * 100% - 8px);
  border: solid var(--timber);
  border-width: 2px 0 0 2px;
  border-top-left-radius: 8px;
  margin-top: -1px;
  pointer-events: none;
}
