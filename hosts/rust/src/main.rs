//! Prints the log of eight deliveries in worsening weather.

fn main() -> Result<(), Box<dyn std::error::Error>> {
    let base = trainer::run_exercise(&trainer::setup(100.0), 8)?;
    for report in base.reports(0)? {
        println!("{}", trainer::describe(&report));
    }

    Ok(())
}
