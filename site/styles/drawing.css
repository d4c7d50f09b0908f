/* The paints and pens that every drawing shares. A shape has an ink outline unless it says not. */
.drawing {
  stroke: var(--ink);
  stroke-width: 2.4;
  stroke-linecap: round;
  stroke-linejoin: round;
  fill: none;
}

.drawing .ink { fill: var(--ink) }
.drawing .coal { fill: #4d4548 }
.drawing .steel { fill: #b6c0c7 }
.drawing .white { fill: #fffdf7 }
.drawing .shell { fill: #fbe6c8 }
.drawing .skin { fill: #f6c9a4 }
.drawing .wood { fill: #d9a566 }
.drawing .walnut { fill: #97603a }
.drawing .brass { fill: #e8b647 }
.drawing .yellow { fill: var(--yolk) }
.drawing .orange { fill: #f28a2e }
.drawing .red { fill: #dc4f3e }
.drawing .pink { fill: #f3a3b0 }
.drawing .purple { fill: #9a6bc9 }
.drawing .navy { fill: #34507a }
.drawing .blue { fill: #4b94dd }
.drawing .sky { fill: #c4e5f7 }
.drawing .aqua { fill: #a5e6df }
.drawing .teal { fill: #3aa6a0 }
.drawing .mint { fill: #b5dcc6 }
.drawing .green { fill: #62a84b }

.drawing .bare { stroke: none }
.drawing .fine { stroke-width: 1.6 }
.drawing .dot { stroke-width: 4.5 }
.drawing .rod { stroke-width: 4.5 }
.drawing .beam { stroke: #fffdf7; stroke-width: 6 }
.drawing .shine { stroke: white; stroke-width: 3 }
.drawing .stitch { stroke: #fffdf7; stroke-width: 1.6; stroke-dasharray: 4 5 }
.drawing .stars { stroke: #fff6c9; stroke-width: 4 }
.drawing .flash { stroke: #f28a2e; stroke-width: 3.5 }
.drawing .pips, .drawing .laces { stroke: #fffdf7; stroke-width: 2.6 }
.drawing .twine-edge { stroke: #2f5d24; stroke-width: 4 }
.drawing .twine { stroke: #8bc973; stroke-width: 1.8 }
.drawing .stem { stroke: #3f8231; stroke-width: 5 }
.drawing .trellis { stroke: #c9ad80; stroke-width: 3 }
.drawing .water { stroke: #4b94dd; stroke-dasharray: 4 4 }

/* A part's mounting. */
.drawing .plate { fill: var(--paper); stroke: #b99a6b; stroke-width: 1.6 }
.drawing .bolts { stroke: #b99a6b; stroke-width: 5 }
.drawing .shelf { fill: #d9a566; stroke-width: 1.6 }
.drawing .running .plate { fill: #fff1bd; stroke: #f28a2e; stroke-width: 4 }

/* Each action has its own kind of conduit, drawn as three strokes along one curve. */
.conduit { stroke-linecap: butt }
.conduit-roll .casing { stroke: #a8382a; stroke-width: 11 }
.conduit-roll .core { stroke: #ffe3d9; stroke-width: 7 }
.conduit-roll .spent { stroke: #f5b3a4; stroke-width: 7 }
.conduit-pull .casing { stroke: #2f5d24; stroke-width: 5 }
.conduit-pull .core { stroke: #8bc973; stroke-width: 2.6; stroke-dasharray: 4 2 }
.conduit-pull .spent { stroke: #62a84b; stroke-width: 2.6 }
.conduit-puff .casing { stroke: #1f7772; stroke-width: 10 }
.conduit-puff .core { stroke: #a5e6df; stroke-width: 7; stroke-dasharray: 3.5 1.5 }
.conduit-puff .spent { stroke: #3aa6a066; stroke-width: 7 }
.conduit-drip .casing { stroke: #2c5f9c; stroke-width: 8 }
.conduit-drip .core { stroke: #eef8ff; stroke-width: 5 }
.conduit-drip .spent { stroke: #6db0f0; stroke-width: 5 }
.conduit-spark .casing { stroke: var(--ink); stroke-width: 4.5 }
.conduit-spark .core { stroke: #f9a73e; stroke-width: 2.4; stroke-dasharray: 3 3 }
.conduit-spark .spent { stroke: #8d8280; stroke-width: 3 }
.conduit-ring .casing { stroke: #e6d6f5; stroke-width: 9 }
.conduit-ring .core { stroke: #7c48b3; stroke-width: 4; stroke-dasharray: 0 7; stroke-linecap: round }
.conduit-ring .spent { stroke: #9a6bc955; stroke-width: 9 }
