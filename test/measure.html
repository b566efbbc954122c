<script>
// test/print.sh puts this at the end of a paper. It replaces the paper with a line for each fault
// in its layout, or else with the number of questions that it measured.
const points = 72 / 96, millimeters = 25.4 / 96;  // in one pixel
const faults = [];

// Returns each run of words in a page, with its size in points and the frames of its lines.
function readWords(page) {
  const runs = [], walker = document.createTreeWalker(page, NodeFilter.SHOW_TEXT);
  while (walker.nextNode()) {
    const node = walker.currentNode, parent = node.parentElement, range = new Range();
    range.selectNodeContents(node);
    const frames = [...range.getClientRects()];
    if (!node.data.trim() || !frames.length) continue;
    const scale = parent.getScreenCTM?.().a ?? 1;
    const size = parseFloat(getComputedStyle(parent).fontSize) * scale * points;
    runs.push({ name: node.data, size, frames, parent });
  }

  return runs;
}

const overlap = (a, b) => a.left < b.right && b.left < a.right && a.top < b.bottom && b.top < a.bottom;
const holds = (a, b) => a.left <= b.left && b.right <= a.right && a.top <= b.top && b.bottom <= a.bottom;

document.querySelectorAll("section").forEach((page, at) => {
  const check = (isRight, fault) => isRight || faults.push(`page ${at + 1}: ${fault}`);
  const runs = readWords(page);
  for (const run of runs) check(run.size >= 9, `"${run.name}" is ${run.size.toFixed(1)} points`);

  const large = runs.filter(run => run.size >= 10).map(run => run.name).join(" ");
  const task = /Fold along the dashed lines, with the pictures on the outside\. Which \w+ can you make\?/;
  check(task.test(large), "no instructions are 10 points or more");

  for (const question of page.querySelectorAll(".question")) {
    const source = /^(cube|tetrahedron|octahedron), seed \d+, (standard|hard)$/;
    const own = runs.filter(run => question.contains(run.parent));
    check(own.some(run => source.test(run.name)), "a question lacks its solid, seed or level");
  }

  // A sheet's 830 units have always taken 117 mm, and src/seeds.tests pins the drawings in units.
  const drawings = [...page.querySelectorAll("svg g")];
  for (const drawing of drawings) {
    check(drawing.getScreenCTM().a * 830 * millimeters > 116.99, `${drawing.id} has shrunk`);
  }

  const items = runs.concat(drawings.map(parent => {
    return { name: parent.id, frames: [parent.getBoundingClientRect()], parent };
  }));

  // A browser would shrink a page that's too wide, and an SVG cuts off what's outside it.
  check(page.offsetWidth * millimeters < 180.5, "it's too wide");
  items.forEach((item, count) => {
    for (const room of [page, item.parent.closest("svg") ?? page]) {
      const isInside = item.frames.every(frame => holds(room.getBoundingClientRect(), frame));
      check(isInside, `"${item.name}" sticks out`);
    }

    for (const other of items.slice(0, count)) {
      const touches = item.frames.some(a => other.frames.some(b => overlap(a, b)));
      check(!touches, `"${item.name}" overlaps "${other.name}"`);
    }
  });
});

const count = document.querySelectorAll(".question").length;
document.body.textContent = `\n${faults.join("\n") || `measured ${count} questions`}\n`;
</script>
