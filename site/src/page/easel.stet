// Keeps a canvas showing the dough. The painting is done in a worker, so hands never wait for it.
import browser
import worker
import ../picture/bitmap { Bitmap }
import ../picture/camera { Camera, Frame }
import ../picture/painter { Painter, Scene }
import ./fingers
import ./history
import ./looper

// Moving dough is painted with fewer pixels, and again with more once it has been still for a
// while.
const moving_pixels = 900_000.0
const still_pixels = 4_000_000.0
const stillness = 150ms

// The canvas's size, in the screen's own pixels, and how many of those make one of the page's.
var size = (0.0, 0.0)
var pixel_ratio = 1.0
var is_still = true

pub var frame = Frame {}
live dough_frame = Frame.around(history.finished.dough.moves)
live needed_frame = @dough_frame.with_room_for(looper.loops)

// How much of the table one of the page's pixels covers.
pub live mm_per_pixel = @pixel_ratio
  / Camera { width: max(1.0, @size.0), height: max(1.0, @size.1), frame: @frame }.pixels_per_mm()

live scene = scene_within(if @is_still { still_pixels } else { moving_pixels })

fn scene_within(most_pixels: F64) -> Scene {
  (width, height) = @size
  scale = min(1.0, (most_pixels / max(1.0, width * height)).sqrt())
  Scene {
    moves: fingers.dough.moves,
    played: history.played,
    frame: @frame,
    width: (width * scale).round().to_int_clamped(1, 8192),
    height: (height * scale).round().to_int_clamped(1, 8192),
  }
}

task glide {
  run while @frame != @needed_frame and not fingers.is_dragging

  loop {
    await sleep(16ms)
    @frame = @frame.nearer(@needed_frame)
  }
}

task notice_stillness {
  restart on fingers.dough, @frame

  @is_still = false
  await sleep(stillness)
  @is_still = true
}

fn measure(canvas: HTMLCanvasElement) {
  @pixel_ratio = window.device_pixel_ratio
  @size = (F64(canvas.client_width) * @pixel_ratio, F64(canvas.client_height) * @pixel_ratio)
}

fn keep_painted(canvas: HTMLCanvasElement) {
  measure(canvas)
  ResizeObserver(_ => measure(canvas)).observe(canvas)
  var artist = await worker.keep(() => Painter()) else panic("the painter couldn't be loaded")
  loop {
    wanted = @scene
    (picture, is_sharp) = await artist.run((edit it) => (it.paint(wanted), it.is_sharp()))
    show(canvas, picture)
    if is_sharp {
      await until @scene != wanted
      continue
    }

    // There's one stint between any two pictures, and more for as long as no other is wanted.
    loop {
      is_sharper = await artist.run((edit it) => it.sharpen())
      if is_sharper or @scene != wanted { break }
    }
  }
}

fn show(canvas: HTMLCanvasElement, picture: Bitmap) {
  pen = canvas.get_context("2d") else return
  if (canvas.width, canvas.height) != (picture.width, picture.height) {
    canvas.width = picture.width
    canvas.height = picture.height
  }

  pen.put_image_data(ImageData(Uint8ClampedArray(picture.bytes), picture.width), 0, 0)
}

pub view Easel() {
  <canvas aria-hidden="true" on.mount={await keep_painted(element)}></canvas>
}
