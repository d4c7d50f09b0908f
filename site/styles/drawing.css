/* The paints and pens that every drawing shares. A shape has an ink outline unless it says not. */
.drawing {
  stroke: var(--ink);
  stroke-width: 2.4;
  stroke-linecap: round;
  stroke-linejoin: round;
  fill: none;
}

.drawing .ink { fill: var(--ink) }
.drawing .coal { fill: #4d4548 }
.drawing .steel { fill: #b6c0c7 }
.drawing .white { fill: #fffdf7 }
.drawing .shell { fill: #fbe6c8 }
.drawing .skin { fill: #f6c9a4 }
.drawing .wood { fill: #d9a566 }
.drawing .walnut { fill: #97603a }
.drawing .brass { fill: #e8b647 }
.drawing .yellow { fill: var(--yolk) }
.drawing .orange { fill: #f28a2e }
.drawing .red { fill: #dc4f3e }
.drawing .pink { fill: #f3a3b0 }
.drawing .purple { fill: #9a6bc9 }
.drawing .navy { fill: #34507a }
.drawing .blue { fill: #4b94dd }
.drawing .sky { fill: #c4e5f7 }
.drawing .teal { fill: #3aa6a0 }
.drawing .mint { fill: #b5dcc6 }
.drawing .green { fill: #62a84b }

.drawing .bare { stroke: none }
.drawing .fine { stroke-width: 1.6 }
.drawing .dot { stroke-width: 4.5 }
.drawing .rod { stroke-width: 4.5 }
.drawing .beam { stroke: #fffdf7; stroke-width: 6 }
.drawing .shine { stroke: white; stroke-width: 3 }
.drawing .stitch { stroke: #fffdf7; stroke-width: 1.6; stroke-dasharray: 4 5 }
.drawing .stars { stroke: #fff6c9; stroke-width: 4 }
.drawing .flash { stroke: #f28a2e; stroke-width: 3.5 }
