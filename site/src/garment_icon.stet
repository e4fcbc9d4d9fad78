// Lucide has no trousers or boots, so all three garments are drawn here, to match each other.
import ../../share/garments { Garment }

table outline(garment: Garment) -> Literal {
  :shirts   => "M8.5 3 2 6l1.5 5L6 10.2V21h12V10.2l2.5.8L22 6l-6.5-3zm0 0L12 7.5 15.5 3M12 7.5V13"
  :trousers => "M6.5 2h11L19 22h-5l-2-12-2 12H5zM6.3 5.5h11.4"
  :boots    => "M4 3h8v5c0 3 2 4.5 5 5s5 2 5 4.5V21H11l-1.5-1.5V21H3v-7l1-3zM3 17.5h19M12 7H9.5m3.3 3.6-2.3 1"
}

pub view GarmentIcon(garment: Garment) {
  <svg class="garment-icon garment-{garment.name}" viewBox="0 0 24 24" aria-hidden="true">
    <path d={outline(garment)}/>
  </svg>
}

pub view GarmentHeading(garment: Garment) {
  <h2 class="with-icon"><GarmentIcon garment={garment}/>{garment.title}</h2>
}
