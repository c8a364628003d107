/* Two names may differ only at the end, so a long one wraps and is never cut off. */
.type-name { display: block; width: fit-content; max-width: 100%; padding: 1px 5px; border-radius: 4px; background: color-mix(in srgb, var(--foreground) 8%, transparent); color: var(--foreground); font-size: 12px; font-weight: 500; line-height: 1.15; white-space: normal; overflow-wrap: anywhere; }
