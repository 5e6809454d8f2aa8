// How an effect's kind and intensity are drawn. Each has words too, so nothing depends on color.
import icons { Icon }
import ../../share/ratings { Intensity, Kind }

table icon_of(kind: Kind) -> icons.Drawing {
  :bang     => icons.drum
  :noise    => icons.volume_2
  :darkness => icons.moon
  :flash    => icons.zap
  :glare    => icons.sun
  :smoke    => icons.cloud_fog
}

pub view KindIcon(kind: Kind) {
  <span class="kind-icon kind-{kind.name}"><Icon name={icon_of(kind)}/></span>
}

pub view KindLabel(kind: Kind) {
  <span class="rating"><KindIcon kind={kind}/>{kind.label}</span>
}

pub view IntensityLabel(intensity: Intensity) {
  <span class="rating">
    <span class="meter" aria-hidden="true">
      for step in Intensity.all key step { <i class.lit={step.level <= intensity.level}></i> }
    </span>
    {intensity.label}
  </span>
}
