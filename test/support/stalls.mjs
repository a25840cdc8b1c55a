// Preludes that hold the page up, as a busy device or a thrifty browser may.

// It gives the page these functions, and stalls nothing until one is called.
export function stalls() {
  // The page is busy for this many milliseconds, so the events that come meanwhile arrive together.
  window.stall = (length) => {
    const end = performance.now() + length;
    while (performance.now() < end);
  };

  // The next call of this method is held up.
  window.stallOnce = (type, name) => {
    const method = type.prototype[name];
    type.prototype[name] = function (...rest) {
      type.prototype[name] = method;
      stall(150);
      return method.apply(this, rest);
    };
  };

  // The page is busy from just before the last loop next passes this column.
  window.stallBefore = (column, length) => {
    const ring = [...document.querySelectorAll(".loop")].at(-1);
    const place = () => ring.transform.baseVal[0].matrix.e;
    return new Promise((resolve) => {
      const watcher = new MutationObserver(() => {
        if (place() < column - 25 || place() > column) return;
        watcher.disconnect();
        resolve(stall(length));
      });
      watcher.observe(ring, { attributes: true });
    });
  };

  // No worker is given a job until `freeWorkers` is called.
  window.stallWorkers = () => {
    const post = Worker.prototype.postMessage;
    const jobs = [];
    Worker.prototype.postMessage = function (...message) {
      jobs.push(() => post.apply(this, message));
    };

    window.freeWorkers = () => {
      Worker.prototype.postMessage = post;
      for (const job of jobs) job();
    };
  };
}

// While the page is hidden, no timer fires.
export function holdTimers() {
  for (const name of ["setTimeout", "setInterval"]) {
    const start = window[name];
    window[name] = (work, delay) => start(() => document.hidden || work(), delay);
  }
}
